// What more than one file of scenes uses. A helper that only one file needs stays in that file.
//
// `Server.FILE.NAME(…)` makes the call that the page would. A client's `send` sends it and returns
// the result, or fails as it would on the page. `post_call` returns the whole reply.
import calls { Seen }
import test_tabs { BrowserTab, css }
import server/scenarios {
  Checkpoint, TestClient, anonymous, as_user, becomes_true, checkpoint, last_as_reply, wait,
}
import ../share/outcomes { OutcomeKind }
import ../share/replies { Reply }
import ./account
import ./answers { Prompt }
import ./family
import ./guesses { FormLine }
import ./people
import ./questions
import ./reset
import ./residents
import ./roles { Role }
import ./state { Heading, Profile, Wording }

// ## People

// The settings in `play` add an admin, who is `signed_in("admin")`.
pub fn signed_in(name: Str) -> TestClient {
  signing_in = Server.account.sign_in("{name}@example.com", "a-password")
  as_user(name).with_login(anonymous().post_call(signing_in))
}

// This signs in afresh, so it suits a test that lasts longer than a session does.
pub fn manager() -> TestClient { signed_in("admin") }

pub fn sign_in_by_form(tab: BrowserTab, name: Str, password: Str) {
  tab.type("Email", "{name}@example.com")
  tab.type("Password", password)
  tab.click("Sign in")
}

// Follows the link that has been mailed to MAILBOX@example.com, and signs in.
pub fn accept_invitation(mailbox: Str, since: Checkpoint) -> TestClient {
  anonymous().send(Server.reset.set_password(mailed_code(mailbox, since), "a-password"))
  signed_in(mailbox)
}

// Ann Marsh's address is ann@example.com.
fn mailbox_of(name: Str) -> Text { name.cut(' ').0.lower_ascii() }

// Returns someone whom the manager has invited from the People screen, and their account's id.
pub fn invited(name: Str, role: Role = :relative) -> (TestClient, Text) {
  (staff, since, mailbox) = (manager(), checkpoint(), mailbox_of(name))
  staff.send(Server.people.invite(name, "{mailbox}@example.com", role))
  (accept_invitation(mailbox, since), id_of(staff, mailbox))
}

// Returns someone whom staff have invited to this resident's family.
pub fn related(
  staff: TestClient,
  resident_id: Str,
  name: Str,
  relationship: Str = "Niece",
) -> TestClient {
  (since, mailbox) = (checkpoint(), mailbox_of(name))
  _ = staff.send(Server.family.invite(resident_id, name, "{mailbox}@example.com", relationship))
  accept_invitation(mailbox, since)
}

pub fn id_of(staff: TestClient, name: Str) -> Text {
  everyone = staff.send(Server.people.list())
  copy (everyone.first_where(it => it.email == "{name}@example.com") else panic("not listed")).id
}

// Adds a resident, and returns their id.
pub fn admitted(staff: TestClient, name: Str) -> Text {
  staff.send(Server.residents.add(Profile { name }))
}

// ## Mail

// Returns the code in the newest mail to them, which starts with that or with a link that ends in
// it.
pub fn mailed_code(name: Str, since: Checkpoint) -> Text {
  to_them: Text = "MAIL {name.lower_ascii()}@example.com"
  expect becomes_true(20s, () => not since.outgoing_calls(to_them).is_empty())
  line = copy last_as_reply(since.outgoing_calls(to_them)).body.lines()[0]
  Text(line.cut('#').1 else line)
}

pub data Email { subject: Text, headings: List<Text>, link: Text }

// Reads the reminder that has gone to this person, which has to be the only mail to anyone.
pub fn only_email(since: Checkpoint, name: Str) -> Email {
  wait(5s)
  expect since.outgoing_calls("MAIL").size == 1
  sent = since.outgoing_calls("MAIL {name}@example.com")[0]
  lines = sent.body.lines().map(line => Text(line))
  expect lines[0] == "We'd value your guess on:" and lines[lines.size - 2] == ""
  Email {
    subject: sent.header("subject"),
    headings: lines[1..lines.size - 2],
    link: lines[lines.size - 1],
  }
}

pub fn stays_unmailed(since: Checkpoint) -> Bool {
  wait(5s)
  since.outgoing_calls("MAIL").is_empty()
}

// ## Questions

// The ids of some of the standard questions.
pub const waking = 1
pub const first_drink = 2
pub const breakfast = 3
pub const dressing = 4
pub const company = 5
pub const treats = 7
pub const music = 8
pub const washing = 12
pub const personal_care = 13
pub const bedtime = 16

// The wording of First drink, for a test that makes its own call.
pub fn as_drink() -> Seen<Text> { Seen.of("What would you like to drink first thing?") }

// Rewords a question, as a manager would from a dialog that has just been opened.
pub fn reword_question(staff: TestClient, id: Int, heading: Heading, wording: Wording) {
  question = staff.send(Server.questions.list()).first_where(it => it.id == id) else never
  staff.send(Server.questions.reword(id, Seen.of(question.times_reworded), heading, wording))
}

// ## Answers and outcomes

pub fn prompt(staff: TestClient, resident_id: Str, question_id: Int) -> Prompt {
  prompts = staff.send(Server.answers.interview(resident_id))
  prompts.first_where(it => it.question.id == question_id) else panic("it isn't being asked")
}

// Records an answer, as a carer would from a screen that's up to date.
pub fn record_answer(
  staff: TestClient,
  resident_id: Str,
  question_id: Int,
  choice: Text?,
  words: Str = "",
  shares_words: Bool = false,
) {
  Prompt { question, revision, .. } = prompt(staff, resident_id, question_id)
  (seen, wording, reply) = (Seen.of(revision), Seen.of(question.wording), Reply { choice, words })
  staff.send(Server.answers.record(resident_id, question_id, seen, wording, reply, shares_words))
}

pub fn strike_answer(staff: TestClient, resident_id: Str, question_id: Int) {
  seen = Seen.of(prompt(staff, resident_id, question_id).revision)
  staff.send(Server.answers.strike_out(resident_id, question_id, seen))
}

pub fn record_outcome(staff: TestClient, resident_id: Str, question_id: Int, kind: OutcomeKind) {
  Prompt { question, revision, .. } = prompt(staff, resident_id, question_id)
  (seen, wording) = (Seen.of(revision), Seen.of(question.wording))
  staff.send(Server.answers.record_outcome(resident_id, question_id, seen, wording, kind))
}

pub fn strike_outcome(staff: TestClient, resident_id: Str, question_id: Int, position: Int) {
  seen = Seen.of(prompt(staff, resident_id, question_id).revision)
  staff.send(Server.answers.strike_outcome(resident_id, question_id, seen, position))
}

// ## Guesses

pub fn form_line(relative: TestClient, resident_id: Str, question_id: Int) -> FormLine {
  lines = relative.send(Server.guesses.form(resident_id)).lines
  lines.first_where(it => it.question.id == question_id) else panic("it isn't being asked")
}

// Gives a guess, as a relative would from a screen that's up to date.
pub fn give_guess(
  relative: TestClient,
  resident_id: Str,
  question_id: Int,
  choice: Text?,
  words: Str = "",
) {
  seen = Seen.of(form_line(relative, resident_id, question_id).guess)
  relative.send(Server.guesses.give(resident_id, question_id, seen, Reply { choice, words }))
}

pub fn guess_all(relative: TestClient, resident_id: Str, guesses: [(Int, Text)]) {
  for (id, choice) in guesses { give_guess(relative, resident_id, id, choice) }
}

pub fn take_back_guess(relative: TestClient, resident_id: Str, question_id: Int) {
  seen = Seen.of(form_line(relative, resident_id, question_id).guess)
  relative.send(Server.guesses.take_back(resident_id, question_id, seen))
}

// ## Reading a screen

// Every kind of text that a sheet or a round can give for a resident's line.
const line_parts =
  "b, .badge, .words, .mark, .withheld, .told, .disagree, .source, .note, p.muted, .outcome-note"

// All that one line of the open sheet says, after its heading.
pub fn sheet_line(tab: BrowserTab, question_id: Int) -> List<Text> {
  tab.texts(css("#line-{question_id} :is({line_parts})"))
}

// Each group's heading in the open round, and then each resident's name and line.
pub fn whole_round(tab: BrowserTab) -> List<Text> {
  tab.texts(css(".round :is(h2, a, {line_parts})"))
}

// Who was told an entry that the manager recorded on a scene's first day.
pub const told = "Told to Manager on Mar 1, 2027"

// ## Homes to start from

// Returns a manager, Edith's id, and her relative Ann.
pub fn edith_and_ann() -> (TestClient, Text, TestClient) {
  manager = signed_in("admin")
  edith = admitted(manager, "Edith Marsh")
  ann = related(manager, edith, "Ann")
  (manager, edith, ann)
}

// Returns a manager and Edith's id.
pub fn edith_with_words() -> (TestClient, Text) {
  (manager, edith, _) = edith_and_ann()
  record_answer(manager, edith, music, "Hymns", "My wedding had Jerusalem", shares_words: true)
  record_answer(manager, edith, washing, "A bath", "I'm frightened of the shower")
  record_answer(manager, edith, breakfast, "Toast")
  (manager, edith)
}

// Returns a manager, Edith's id, and her daughter Ann.
pub fn after_a_poor_morning() -> (TestClient, Text, TestClient) {
  manager = signed_in("admin")
  edith = admitted(manager, "Edith")
  (ann, ben) = (related(manager, edith, "Ann", "Daughter"), related(manager, edith, "Ben", "Son"))
  record_answer(manager, edith, waking, "Before 7")
  record_answer(manager, edith, first_drink, "Tea")
  guess_all(ann, edith, [
    (waking, "Before 7"),
    (first_drink, "Tea"),
    (breakfast, "Toast"),
    (music, "Hymns"),
  ])
  guess_all(ben, edith, [(waking, "Before 7"), (first_drink, "Coffee"), (music, "Classical")])
  for id in [breakfast, dressing] { record_outcome(manager, edith, id, :could_not_answer) }
  (manager, edith, ann)
}

// Returns a manager and Edith's id. Her family's scores are chosen so that the most matches, the
// fewest misses and the best share would each pick different people:
//
//            Waking    Drink   Breakfast  Company    Score   Music  Bedtime   Washing  Treats
//     Edith  Before 7  Tea     Toast      On my own
//     Ann    Before 7  Tea     Cereal     Big table  2 of 4  Hymns  Before 8  Bath
//     Bo     Before 7  Coffee                        1 of 2         After 10  Bath
//     Cy     Before 7                                1 of 1  Jazz
//     Di                                             0 of 0         Before 8           Fruit
pub fn marsh_family() -> (TestClient, Text) {
  manager = signed_in("admin")
  edith = admitted(manager, "Edith Marsh")
  record_answer(manager, edith, waking, "Before 7", "Up with the lark.")
  for (id, choice) in [(first_drink, "Tea"), (breakfast, "Toast"), (company, "On my own")] {
    record_answer(manager, edith, id, choice)
  }

  guess_all(related(manager, edith, "Ann", "Daughter"), edith, [
    (waking, "Before 7"), (first_drink, "Tea"), (breakfast, "Cereal"), (company, "A big table"),
    (music, "Hymns"), (bedtime, "Before 8"), (washing, "A bath"),
  ])
  guess_all(related(manager, edith, "Bo", "Son"), edith, [
    (waking, "Before 7"),
    (first_drink, "Coffee"),
    (bedtime, "After 10"),
    (washing, "A bath"),
  ])
  guess_all(related(manager, edith, "Cy"), edith, [(waking, "Before 7"), (music, "Jazz and swing")])
  guess_all(related(manager, edith, "Di"), edith, [(bedtime, "Before 8"), (treats, "Fruit")])
  (manager, edith)
}
