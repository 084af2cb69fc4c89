// Proofs that a relative's form gives nothing away. Each makes the form, changes a secret, and
// makes the form again. Nothing calls them.
import server/backend { User }
import server/private_rows { Private }
import ./answer_log { AnswerLog }
import ./guesses
import ./state { Guess, QuestionId, State }

type Outcome<T, E> = replied(T) | refused(E)

// A refusal could give a secret away too, so the proofs compare those as well.
fn outcome<T, E>(call: fn() -> T fails E) -> Outcome<T, E> {
  :replied(call() catch failure { return :refused(failure) })
}

// Recording or changing an answer that someone hasn't guessed makes no difference to any form that
// they ask for.
pub fn hides_unguessed_answers(
  edit db: State,
  user: User,
  asked_id: Text,
  resident_id: Text,
  question_id: QuestionId,
  log: Private<AnswerLog>,
) -> ProofOnly<Bool> fails nothing {
  claim result

  if db.guesses.has((resident_id, user.id, question_id)) { return proof_only(true) }
  before = outcome(() => guesses.form(user, db, asked_id))
  db.answers.put((resident_id, question_id), log)
  after = outcome(() => guesses.form(user, db, asked_id))
  proof_only(identical(before, after))
}

// Nor does anyone else's guess.
pub fn hides_other_guesses(
  edit db: State,
  user: User,
  asked_id: Text,
  key: (Text, Text, QuestionId),
  guess: Private<Guess>,
) -> ProofOnly<Bool> fails nothing {
  claim result

  if key.1 == user.id { return proof_only(true) }
  before = outcome(() => guesses.form(user, db, asked_id))
  db.guesses.put(key, guess)
  after = outcome(() => guesses.form(user, db, asked_id))
  proof_only(identical(before, after))
}
