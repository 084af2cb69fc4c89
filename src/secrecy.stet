// Proofs that a relative's calls and reminders give nothing away. Each changes a secret, and shows
// that a call gets the same response before and after. Nothing calls them.
import calls { Seen }
import server/backend { Now, Staff, Tx, User }
import server/members { Member }
import server/private_rows { Private }
import ../share/replies { Reply }
import ./access
import ./answer_log { AnswerLog, Outcome }
import ./answers
import ./guesses
import ./guesses { Form }
import ./questions
import ./reminders
import ./state { Guess, Kinship, QuestionId, Resident, State }
import ./to_ask

// Every export in guesses.stet, with its arguments. Add a case for each new one.
pub type Call =
  | my_residents
  | form(resident_id: Text)
  | give(resident_id: Text, question_id: QuestionId, seen: Seen<Reply?>, reply: Reply)
  | take_back(resident_id: Text, question_id: QuestionId, seen: Seen<Reply?>)

type Sent = ids(List<Text>) | form(Form) | saved

fn send(db: State, tx: Tx, user: User, call: Call) -> Sent {
  var draft = copy db, draft_tx = copy tx

  // allow(lost-edit): Only the reply is compared here. Each mutation claims what it saves.
  match call {
    :my_residents => return :ids(guesses.my_residents(user, db))
    :form(resident_id) => return :form(guesses.form(user, db, resident_id))
    :give(resident_id, question_id, seen, reply) =>
      guesses.give(user, edit draft, edit draft_tx, resident_id, question_id, seen, reply)
    :take_back(resident_id, question_id, seen) =>
      guesses.take_back(user, edit draft, resident_id, question_id, seen)
  }

  :saved
}

type Response<T, E> = replied(T) | refused(E)

// A refusal could give a secret away too, so the proofs compare those as well.
fn response_to<T, E>(call: fn() -> T fails E) -> Response<T, E> {
  :replied(call() catch failure { return :refused(failure) })
}

// ## A relative's calls

// A relative can't tell what's been answered until they've guessed it, even from the response to a
// first guess at that very question.
pub fn hides_unguessed_answers(
  edit db: State,
  tx: Tx,
  user: User,
  call: Call,
  resident_id: Text,
  question_id: QuestionId,
  log: Private<AnswerLog>,
) -> ProofOnly<Bool> fails nothing {
  claim result

  if db.guesses.has((resident_id, user.id, question_id)) { return proof_only(true) }
  before = response_to(() => send(db, tx, user, call))
  db.answers.put((resident_id, question_id), log)
  after = response_to(() => send(db, tx, user, call))
  proof_only(identical(before, after))
}

// Until their guess is final, a relative can't tell what was struck out before it, or whether
// anything was. That also hides the count of those answers that's saved with the guess.
pub fn hides_struck_answers(
  edit db: State,
  tx: Tx,
  user: User,
  call: Call,
  resident_id: Text,
  question_id: QuestionId,
  log: AnswerLog,
) -> ProofOnly<Bool> fails nothing {
  claim result

  key = (resident_id, user.id, question_id)
  guess = db.guesses.get(key)?.read(private_rows.read_as(user.id)) else return proof_only(true)
  if is_final(db.answers.get((resident_id, question_id)), resident_id, guess)
      or log.current() is not none {
    return proof_only(true)
  }

  earlier = copy db
  db.answers.put((resident_id, question_id), Private(resident_id, log))
  db.guesses.put(key, Private(user.id, Guess { ..guess, answers_missed: log.answers.size }))
  responds_alike(earlier, db, tx, user, call)
}

// This doesn't call `AnswerLog.has_stood_since`, or a slip there would change the rule too.
fn is_final(row: Private<AnswerLog>?, resident_id: Str, guess: Guess) -> Bool {
  log = row?.read(private_rows.read_as(resident_id)) else return false
  log.current() is not none or log.answers.size > guess.answers_missed
}

// A relative can't tell what outcomes were recorded, or whether any were, even once they've
// guessed.
pub fn hides_outcomes(
  edit db: State,
  tx: Tx,
  user: User,
  call: Call,
  resident_id: Text,
  question_id: QuestionId,
  outcomes: List<Outcome>,
) -> ProofOnly<Bool> fails nothing {
  claim result

  key = (resident_id, question_id)
  log = db.answers.get(key)?.read(private_rows.read_as(resident_id)) else AnswerLog {}
  earlier = copy db
  db.answers.put(key, Private(resident_id, AnswerLog { ..log, outcomes }))
  responds_alike(earlier, db, tx, user, call)
}

// A relative can't tell what anyone else has guessed.
pub fn hides_other_guesses(
  edit db: State,
  tx: Tx,
  user: User,
  call: Call,
  key: (Text, Text, QuestionId),
  guess: Private<Guess>,
) -> ProofOnly<Bool> fails nothing {
  claim result

  if key.1 == user.id { return proof_only(true) }
  before = response_to(() => send(db, tx, user, call))
  db.guesses.put(key, guess)
  after = response_to(() => send(db, tx, user, call))
  proof_only(identical(before, after))
}

// A relative can't tell anything about a resident whose family they aren't in, even that they live
// here. This leaves out `my_residents`, which sends just the ids that `access.residents_of` claims.
pub fn hides_other_residents(
  edit db: State,
  tx: Tx,
  user: User,
  call: Call,
  resident_id: Text,
  resident: Resident,
) -> ProofOnly<Bool> fails nothing {
  claim result

  if call is :my_residents or db.family.has((resident_id, user.id)) { return proof_only(true) }
  before = response_to(() => send(db, tx, user, call))
  db.residents.put(resident_id, resident)
  after = response_to(() => send(db, tx, user, call))
  proof_only(identical(before, after))
}

// A relative who has lost a form can't tell any of that resident's answers, even those they
// guessed.
pub fn hides_answers_from_former_family(
  edit db: State,
  tx: Tx,
  user: User,
  call: Call,
  resident_id: Text,
  question_id: QuestionId,
  log: Private<AnswerLog>,
) -> ProofOnly<Bool> fails nothing {
  claim result

  lives_here = db.residents.get(resident_id)?.has_left == false
  if lives_here and db.family.has((resident_id, user.id)) { return proof_only(true) }
  before = response_to(() => send(db, tx, user, call))
  db.answers.put((resident_id, question_id), log)
  after = response_to(() => send(db, tx, user, call))
  proof_only(identical(before, after))
}

// A relative can't tell who else is in any family. This leaves out `my_residents`, which sends just
// the ids that `access.residents_of` claims.
pub fn hides_other_relatives(
  edit db: State,
  tx: Tx,
  user: User,
  call: Call,
  key: (Text, Text),
  kinship: Kinship,
) -> ProofOnly<Bool> fails nothing {
  claim result

  if call is :my_residents or key.1 == user.id { return proof_only(true) }
  earlier = copy db
  db.family.put(key, kinship)
  responds_alike(earlier, db, tx, user, call)
}

// Even after a guess, a relative can't tell a resident's private words, their earlier answers, or
// who recorded them. They only learn the current choice, its words if they're shared, and whether
// their guess is final, which tells them if an answer that it met is struck out.
pub fn hides_private_words(
  edit db: State,
  tx: Tx,
  user: User,
  call: Call,
  resident_id: Text,
  question_id: QuestionId,
  log: Private<AnswerLog>,
) -> ProofOnly<Bool> fails nothing {
  claim result

  saved = db.answers.get((resident_id, question_id)) else return proof_only(true)
  if shared_part(saved, resident_id) != shared_part(log, resident_id) { return proof_only(true) }
  guess = db.guesses.get((resident_id, user.id, question_id))?.read(private_rows.read_as(user.id))
  if guess is some(given)
      and is_final(saved, resident_id, given) != is_final(log, resident_id, given) {
    return proof_only(true)
  }

  earlier = copy db
  db.answers.put((resident_id, question_id), log)
  responds_alike(earlier, db, tx, user, call)
}

// This doesn't call `Answer.for_family`, or a slip there would change the rule along with the code.
fn shared_part(log: Private<AnswerLog>, resident_id: Str) -> Reply? {
  current = try log.read(private_rows.read_as(resident_id))?.current()
  Reply {
    choice: current.reply.choice,
    words: if current.shares_words { current.reply.words } else { "" },
  }
}

// ## Reminders

// No answer or outcome makes any difference to what a reminder says, or to whether there is one.
pub fn reminder_hides_answers(
  edit db: State,
  account: Member?,
  resident_id: Text,
  key: (Text, QuestionId),
  log: Private<AnswerLog>,
) -> ProofOnly<Bool> fails nothing {
  claim result

  before = response_to(() => reminders.compose(db, account, resident_id))
  db.answers.put(key, log)
  after = response_to(() => reminders.compose(db, account, resident_id))
  proof_only(identical(before, after))
}

// A reminder doesn't depend on anyone else's guess, or on one of their own for another resident.
pub fn reminder_hides_other_guesses(
  edit db: State,
  account: Member?,
  resident_id: Text,
  key: (Text, Text, QuestionId),
  guess: Private<Guess>,
) -> ProofOnly<Bool> fails nothing {
  claim result

  if key.0 == resident_id and key.1 == account?.id { return proof_only(true) }
  earlier = copy db
  before = response_to(() => reminders.compose(db, account, resident_id))
  db.guesses.put(key, guess)
  _ = response_to(() => {
    relative = access.addressee(db, account, resident_id)
    prove identical(questions.asked(db), questions.asked(earlier))
    proof filter_same(
      questions.asked(db),
      it => not access.has_guessed(db, relative, it.id),
      it => not access.has_guessed(earlier, relative, it.id),
    )
  })

  after = response_to(() => reminders.compose(db, account, resident_id))
  proof_only(identical(before, after))
}

// ## The staff's screens

// No guess makes any difference to the screen for asking a resident, so none can lead the answer.
pub fn interview_hides_guesses(
  edit db: State,
  staff: Staff,
  now: Now,
  resident_id: Text,
  key: (Text, Text, QuestionId),
  guess: Private<Guess>,
) -> ProofOnly<Bool> fails nothing {
  claim result

  before = response_to(() => answers.interview(staff, db, now, resident_id))
  db.guesses.put(key, guess)
  after = response_to(() => answers.interview(staff, db, now, resident_id))
  proof_only(identical(before, after))
}

// No guess makes any difference to who is due to be asked.
pub fn to_ask_hides_guesses(
  edit db: State,
  staff: Staff,
  now: Now,
  key: (Text, Text, QuestionId),
  guess: Private<Guess>,
) -> ProofOnly<Bool> fails nothing {
  claim result

  before = response_to(() => to_ask.list(staff, db, now))
  db.guesses.put(key, guess)
  after = response_to(() => to_ask.list(staff, db, now))
  proof_only(identical(before, after))
}

// ## Steps that several proofs share

// Whether this call gets the same response in two states. It does if they have the same residents
// and questions, and each line of the user's forms looks the same in both.
fn responds_alike(one: State, other: State, tx: Tx, user: User, call: Call) -> ProofOnly<Bool>
    fails nothing {
  proved require identical(one.residents, other.residents),
    identical(one.questions, other.questions)
  proved require if call is :my_residents { identical(one.family, other.family) }
  proved require every id: Text {
    one.family.row((id, user.id)) == other.family.row((id, user.id))
  }

  proved require every caller: access.Relative {
    every id: QuestionId {
      if caller.id == user.id { looks_the_same(one, other, caller, id) }
    }
  }

  claim result

  before = response_to(() => send(one, tx, user, call))
  prove identical(questions.asked(one), questions.asked(other))

  // The two forms have to be compared a line at a time.
  if call is :form(resident_id) {
    _ = response_to(() => {
      (was, now) = (guesses.form(user, one, resident_id), guesses.form(user, other, resident_id))
      prove was.lines.size == now.lines.size
      prove every i in 0..now.lines.size { identical(was.lines[i].question, now.lines[i].question) }
      prove every i in 0..now.lines.size { identical(was.lines[i].guess, now.lines[i].guess) }
      prove every i in 0..now.lines.size { was.lines[i].is_final == now.lines[i].is_final }
      prove identical(was, now)
    })
  }

  after = response_to(() => send(other, tx, user, call))
  prove identical(before, after) by { cases call }
  proof_only(identical(before, after))
}

// Whether one line of a relative's form is the same in both states.
spec fn looks_the_same(one: State, other: State, caller: access.Relative, id: QuestionId) -> Bool {
  identical(access.own_guess(one, caller, id)?.reply, access.own_guess(other, caller, id)?.reply)
    and access.is_guess_final(one, caller, id) == access.is_guess_final(other, caller, id)
    and identical(
      access.revealed_answer(one, caller, id),
      access.revealed_answer(other, caller, id),
    )
}
