// The rules about a resident's answers and outcomes.
import server/private_rows
import server/saved_state { Tx }
import ../answer_log { AnswerLog }
import ../roles { Role }
import ../state { QuestionId, State }
import ./question_rules { fits }
import ./resident_rules { lives_here }

pub fn enforce(before: State, after: State, edit tx: Tx) {
  by_staff = tx.keeps_rule(
    "only staff change an answer or an outcome",
    tx.role >= Role.carer.rank() or after.answers.all_changes(before.answers, (_, _, _) => false),
  )
  proved require by_staff

  while_living_here = tx.keeps_rule(
    "answers and outcomes stop when a resident leaves",
    after.answers.all_changes(before.answers, ((id, _), _, _) => lives_here(before, id)),
  )
  proved require while_living_here

  enforce_for_answers(before, after, edit tx)
  enforce_for_outcomes(before, after, edit tx)
}

fn enforce_for_answers(before: State, after: State, edit tx: Tx) {
  only_grow = tx.keeps_rule(
    "an answer says who recorded it, and is never rewritten or removed",
    all_changed_logs(before, after, (_, was, log) => log.answers_follow(was, tx.user_id, tx.now)),
  )
  proved require only_grow

  say_what_was_asked = tx.keeps_rule(
    "a new answer says what was asked",
    all_changed_logs(before, after, (id, was, log) => added(was.answers, log.answers).all(it => {
      after.questions.get(id) is some(question) and question.wording_for(it) == question.wording
    })),
  )
  proved require say_what_was_asked

  new_ones_fit = tx.keeps_rule(
    "a new answer fits its question",
    all_changed_logs(before, after, (id, was, log) => {
      added(was.answers, log.answers).all(it => fits(after, id, it.reply))
    }),
  )
  proved require new_ones_fit

  // A proof starts from any rows at all, so it can't know this of the answers that were there.
  tx.guard_rule(
    "every answer fits its question",
    all_changed_logs(
      before,
      after,
      (id, _, log) => log.answers.all(it => fits(after, id, it.reply)),
    ),
  )
}

fn enforce_for_outcomes(before: State, after: State, edit tx: Tx) {
  only_grow = tx.keeps_rule(
    "an outcome says who recorded it, and is never rewritten or removed",
    all_changed_logs(before, after, (_, was, log) => log.outcomes_follow(was, tx.user_id, tx.now)),
  )
  proved require only_grow

  say_what_was_asked = tx.keeps_rule(
    "a new outcome says what was asked",
    all_changed_logs(before, after, (id, was, log) => {
      added(was.outcomes, log.outcomes).all(it => after.questions.get(id)?.wording == it.asked_as)
    }),
  )
  proved require say_what_was_asked
}

const empty_log = AnswerLog {}

// Tests each log that the change has touched, as it was and as it is. No log may be removed, or
// belong to anyone but its resident.
fn all_changed_logs(
  before: State,
  after: State,
  is_allowed: fn(QuestionId, AnswerLog, AnswerLog) -> Bool,
) -> Bool {
  after.answers.all_changes(before.answers, ((resident_id, id), old_row, new_row) => {
    reader = private_rows.read_as(resident_id)
    log = new_row?.read(reader) else return false
    is_allowed(id, old_row?.read(reader) else empty_log, log)
  })
}

fn added<T>(was: [T], now: [T]) -> [T] { now[min(was.size, now.size)..] }
