import tasks
import test_tabs { BrowserTab, css, open_tab }
import server/scenarios {
  TestClient, anonymous, becomes_true, checkpoint, kill, listen_at, power_loss, set_peer, start,
  stored_rows, wait, write,
}
import ../share/outcomes { OutcomeKind }
import ../share/replies { Reply }
import ./family
import ./guesses
import ./helpers {
  admitted, Email, first_drink, form_line, give_guess, guess_all, id_of, invited, music, only_email,
  record_answer, record_outcome, related, reword_question, sign_in_by_form, signed_in,
  stays_unmailed, take_back_guess, treats, waking,
}
import ./main { play }
import ./people
import ./sheets
import ./standard_questions
import ./standings

with scenarios

// Edith Marsh's daughter Ann and son Ben have both accepted their invitations.
data Home {
  manager: TestClient,
  carer: TestClient,
  edith: Text,
  ann: TestClient,
  ann_id: Text,
  ben: TestClient,
}

fn new_home() -> Home {
  (manager, (carer, _)) = (signed_in("admin"), invited("dev", :carer))
  edith = admitted(manager, "Edith Marsh")
  (ann, ben) = (related(manager, edith, "Ann", "Daughter"), related(manager, edith, "Ben", "Son"))
  Home { ann_id: id_of(manager, "ann"), manager, carer, edith, ann, ben }
}

fn Home.remind_ann(self, resident_id: Text) -> Email {
  since = checkpoint()
  @carer.send(Server.reminders.send(resident_id, @ann_id))
  only_email(since, "ann")
}

const all_headings: List<Text> = [
  "Waking", "First drink", "Breakfast", "Getting dressed", "Company at meals", "Main meal",
  "Treats", "Music", "Afternoons", "Fresh air", "Animals", "Washing", "Personal care", "When upset",
  "Bedroom door", "Bedtime", "Last drink", "Light at night",
]

fn all_but(left_out: [Text]) -> List<Text> { all_headings.filter(it => not left_out.has(it)) }

fn guess_everything(relative: TestClient, resident_id: Str) {
  for i, it in standard_questions.all { give_guess(relative, resident_id, i + 1, it.choices[0]) }
}

test "a reminder goes to one relative, and its link opens the form after signing in"
    with test_tabs {
  play(() => {
    home = new_home()
    email = home.remind_ann(home.edith)
    expect email.subject == "A few questions about Edith" and email.headings == all_headings

    tab = open_tab(email.link.strip_prefix("https://app.example") else never, browser: "phone")
    expect tab.is_visible("Sign in") and not tab.screen().contains("Edith")
    sign_in_by_form(tab, "ann", "a-password")
    expect tab.texts(css("h1")) == ["What would Edith say?"]
  })
}

// Sends Ann a reminder, which has to leave the sheet, the scores and her form as they were.
fn Home.headings_for_ann(self) -> List<Text> {
  before = (@carer.send(Server.sheets.sheet(@edith)), @ann.send(Server.guesses.form(@edith)))
  email = @remind_ann(@edith)
  expect (@carer.send(Server.sheets.sheet(@edith)), @ann.send(Server.guesses.form(@edith)))
    == before
  best = @carer.send(Server.standings.of_resident(@edith)).relatives[0]
  expect (best.name, best.score.summary()) == ("Ann", "1 of 1 matched")
  email.headings
}

test "a reminder leaves out what they've guessed, until they take it back, and changes nothing" {
  play(() => {
    home = new_home()
    guess_all(home.ann, home.edith, [(waking, "Before 7"), (first_drink, "Tea"), (music, "Hymns")])
    record_answer(home.carer, home.edith, waking, "Before 7")
    expect home.headings_for_ann() == all_but(["Waking", "First drink", "Music"])
    take_back_guess(home.ann, home.edith, music)
    expect home.headings_for_ann() == all_but(["Waking", "First drink"])
  })
}

test "a reminder has today's questions, under today's headings, in sheet order" {
  play(() => {
    home = new_home()
    home.manager.send(Server.questions.set_retired(treats, true))
    reword_question(home.manager, waking, "Getting up", "When do you like to wake up?")
    home.manager.send(Server.questions.add(:days, "Reading", "What do you read?", "Books\nPapers"))
    headings = home.remind_ann(home.edith).headings
    expect headings.size == 18 and headings[0] == "Getting up" and not headings.has("Treats")
    expect headings[9..12] == ["Animals", "Reading", "Washing"]
  })
}

test "with every question guessed there's no reminder, but there is for another resident" {
  play(() => {
    home = new_home()
    guess_everything(home.ann, home.edith)
    since = checkpoint()
    expect home.remind_ann(home.edith) fails e
      and e.message == "There's nothing to remind them about."
    expect stays_unmailed(since)

    fred = admitted(home.carer, "Fred Pike")
    _ = home.carer.send(Server.family.invite(fred, "Ann", "ann@example.com", "Niece"))
    expect home.remind_ann(fred) == Email {
      subject: "A few questions about Fred",
      headings: all_headings,
      link: "https://app.example/forms/{fred}",
    }

    expect since.places_reached("Edith").is_empty()
  })
}

// Ann's form has every question, so she would notice any that a reminder left out.
test "a reminder doesn't give away an answer, an outcome or another relative's guess" {
  play(() => {
    home = new_home()
    before = home.remind_ann(home.edith)
    record_answer(home.carer, home.edith, waking, "Before 7")
    record_outcome(home.carer, home.edith, first_drink, each(OutcomeKind.all))
    give_guess(home.ben, home.edith, music, "Hymns")
    expect home.remind_ann(home.edith) == before

    // Nor does she learn anything when no line is left that's "Not known yet".
    guess_everything(home.ben, home.edith)
    expect home.remind_ann(home.edith) == before
  })
}

test "a reminder calls a resident what their form does, and keeps each heading on one line" {
  play(() => {
    home = new_home()
    profile = state.Profile { name: "Zoë Pike", known_as: "Mrs\tPiké\r\nBcc: x@example.com" }
    zoe = home.carer.send(Server.residents.add(profile))
    _ = home.carer.send(Server.family.invite(zoe, "Ann", "ann@example.com", "Niece"))
    reword_question(home.manager, waking, "Getting\nup", "When do you like to wake up?")
    reword_question(home.manager, first_drink, ".", "Tea?")
    email = home.remind_ann(zoe)
    expect email.subject == "A few questions about Mrs Piké  Bcc: x@example.com"
    expect email.headings[..3] == ["Getting up", ".", "Breakfast"]
  })
}

test "with SMTP=log, a reminder is printed" {
  play(() => {
    home = new_home()
    kill()
    start(["SMTP=log"])
    since = checkpoint()
    home.carer.send(Server.reminders.send(home.edith, home.ann_id))
    expect stays_unmailed(since) and since.was_logged("A few questions about Edith")
  })
}

// ## Refusals

test "only staff can send a reminder" {
  play(() => {
    (home, since) = (new_home(), checkpoint())
    call = Server.reminders.send(home.edith, home.ann_id)
    expect home.ben.send(call) fails e and e.kind is :forbidden
    expect home.ann.send(call) fails e and e.kind is :forbidden
    expect anonymous().send(call) fails e and e.kind is :signed_out
    expect stays_unmailed(since)
    home.manager.send(call)
    expect only_email(since, "ann").headings == all_headings
  })
}

// The ways that Ann can lose Edith's form.
table Loss | refusal: Str {
  disabled | "That account is disabled. Let them sign in again on the People screen first."
  removed  | "They're no longer in this family."
  left     | "Edith Marsh has left the home, so their form is closed."
}

fn Home.lose_form(self, loss: Loss) {
  @manager.send(match loss {
    :disabled => Server.people.set_disabled(@ann_id, true)
    :removed => Server.family.remove(@edith, @ann_id)
    :left => Server.residents.set_has_left(@edith, true)
  })
}

test "a reminder is refused for a relative who has lost the form" {
  play(() => {
    (home, since, loss) = (new_home(), checkpoint(), each(Loss.all))
    home.lose_form(loss)
    expect home.remind_ann(home.edith) fails e and e.message == loss.refusal
    expect stays_unmailed(since)
  })
}

test "a reminder is refused for anyone who never had the form" {
  play(() => {
    home = new_home()
    fred = admitted(home.carer, "Fred Pike")
    _ = home.carer.send(Server.family.invite(home.edith, "Cara", "cara@example.com", "Niece"))
    wait(5s)
    since = checkpoint()
    for (resident_id, relative_id, refusal) in [
      (copy home.edith, id_of(home.carer, "cara"), "They haven't accepted their invitation yet."),
      (copy home.edith, id_of(home.carer, "admin"), "They're no longer in this family."),
      (copy home.edith, "nobody", "They're no longer in this family."),
      (fred, copy home.ann_id, "They're no longer in this family."),
      ("nobody", copy home.ann_id, "There's no such resident."),
    ] {
      expect home.carer.send(Server.reminders.send(resident_id, relative_id)) fails e
        and e.message == refusal
    }

    expect stays_unmailed(since)
  })
}

test "a reminder is refused if the site can't send email" {
  play(() => {
    home = new_home()
    kill()
    start([each("MAIL_FROM=", "SITE_URL=")])
    expect home.remind_ann(home.edith) fails e and e.message == "This site can't send email yet."
  })
}

// ## While a mail waits

// Asks for Ann's reminder while the relay is down.
fn Home.queue_reminder(self) {
  set_peer("smtp", :down)
  @carer.send(Server.reminders.send(@edith, @ann_id))
  wait(1s)
}

fn mend_relay() {
  set_peer("smtp", :ok)
  wait(15m)
}

test "a reminder outlasts an outage and a power cut, and lists what's unguessed when it goes" {
  play(() => {
    (home, since) = (new_home(), checkpoint())
    home.queue_reminder()
    give_guess(home.ann, home.edith, music, "Hymns")
    home.manager.send(Server.questions.set_retired(treats, true))
    power_loss()
    start([])
    mend_relay()
    expect only_email(since, "ann").headings == all_but(["Treats", "Music"])
  })
}

test "a waiting reminder is dropped for good if the relative loses the form" {
  play(() => {
    (home, since) = (new_home(), checkpoint())
    home.queue_reminder()
    home.lose_form(each(Loss.all))
    mend_relay()
    expect stays_unmailed(since) and stored_rows("kit_jobs").is_empty()
  })
}

test "a waiting reminder is dropped if the relative guesses everything" {
  play(() => {
    (home, since) = (new_home(), checkpoint())
    home.queue_reminder()
    guess_everything(home.ann, home.edith)
    mend_relay()
    expect stays_unmailed(since)
  })
}

// The fake relay takes a mail all at once, so this plays one by hand. A lone dot completes a mail.
test "a reminder is left unfinished if the form is lost while a slow relay is taking it" {
  play(() => {
    (home, is_removed) = (new_home(), each(false, true))
    kill()
    listen_at("relay", 2525)
    start(["SMTP=127.0.0.1:2525"])
    home.carer.send(Server.reminders.send(home.edith, home.ann_id))
    for (line, command) in [
      ("220 Hello", "EHLO"), ("250 Yes", "MAIL"), ("250 Yes", "RCPT"), ("250 Yes", "DATA"),
    ] {
      expect write("relay", "{line}\r\n", 2s)[0].contains(command)
    }

    if is_removed { home.lose_form(:removed) }
    expect write("relay", "354 Go on\r\n", 2s)[0].contains("\r\n.\r\n") == not is_removed
  })
}

test "two reminders at once both go, and a guess that's given meanwhile is kept" {
  play(() => {
    (home, since) = (new_home(), checkpoint())
    call = Server.reminders.send(home.edith, home.ann_id)
    simulate(only: [], () => {
      _ = tasks.all(
        () => home.carer.send(call),
        () => home.manager.send(call),
        () => give_guess(home.ann, home.edith, music, "Hymns"),
      )

      wait(1m)
      expect since.outgoing_calls("MAIL ann@example.com").size == 2
      expect form_line(home.ann, home.edith, music).guess == Reply { choice: "Hymns" }
    })
  })
}

// ## The Family tab

const on_its_way = "Their reminder is on its way."

fn open_menu(staff: TestClient, resident_id: Str, name: Str) -> BrowserTab {
  tab = staff.open_tab("/residents/{resident_id}/family")
  tab.click("Change {name}")
  tab
}

fn menu_items(tab: BrowserTab) -> List<Text> { tab.texts(css("[role=menuitem]")) }

test "each press of Send a reminder sends one email, even if its reply is lost" with test_tabs {
  play(() => {
    home = new_home()
    tab = open_menu(each(copy home.carer, copy home.manager), home.edith, "Ann")
    expect menu_items(tab) == ["Send a reminder", "Remove from the family"]
    first = checkpoint()
    tab.click("Send a reminder")
    expect tab.is_visible(on_its_way)
    expect only_email(first, "ann").headings == all_headings

    second = checkpoint()
    tab.click("Change Ann")
    tab.set_network(:lost_reply(1))
    tab.click("Send a reminder")
    wait(30s)
    expect only_email(second, "ann").headings == all_headings
  })
}

test "the Family tab says when there's nothing to remind a relative about" with test_tabs {
  play(() => {
    home = new_home()
    guess_everything(home.ann, home.edith)
    tab = open_menu(home.carer, home.edith, "Ann")
    tab.click("Send a reminder")
    expect tab.is_visible("There's nothing to remind them about.")
      and not tab.is_visible(on_its_way)
  })
}

test "no reminder is offered for someone who can't open the form" with test_tabs {
  play(() => {
    home = new_home()
    _ = home.carer.send(Server.family.invite(home.edith, "Cara", "cara@example.com", "Niece"))
    expect menu_items(open_menu(home.carer, home.edith, "Cara"))
      == ["Send the invitation again", "Remove from the family"]
    home.lose_form(each(:disabled, :left))
    expect menu_items(open_menu(home.carer, home.edith, "Ann")) == ["Remove from the family"]
  })
}

test "Send a reminder is refused if a colleague has just taken the form away" with test_tabs {
  play(() => {
    (home, since, loss) = (new_home(), checkpoint(), each(Loss.all))
    tab = open_menu(home.carer, home.edith, "Ann")
    tab.set_network(:late_request(5s))
    tab.click("Send a reminder")
    home.lose_form(loss)
    expect becomes_true(20s, () => tab.has_text(css("body"), loss.refusal))
    expect not tab.is_visible(on_its_way) and stays_unmailed(since)
  })
}
