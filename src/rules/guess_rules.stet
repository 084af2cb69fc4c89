// The rules about relatives' guesses. `State.rules` ends with one more about final guesses.
import server/private_rows
import server/saved_state { Tx }
import ../roles { Role }
import ../state { State }
import ./question_rules { fits }
import ./resident_rules { lives_here }

pub fn enforce(before: State, after: State, edit tx: Tx) {
  by_owner = tx.keeps_rule(
    "a relative changes only their own guesses at their own form",
    are_own(before, after, tx.user_id),
  )
  proved require by_owner

  not_by_staff = tx.keeps_rule(
    "staff never give or change a guess",
    tx.role < Role.carer.rank() or after.guesses.all_changes(before.guesses, (_, _, _) => false),
  )
  proved require not_by_staff

  while_living_here = tx.keeps_rule(
    "guesses stop when a resident leaves",
    after.guesses.all_changes(before.guesses, ((id, _, _), _, _) => lives_here(before, id)),
  )
  proved require while_living_here

  new_ones_fit = tx.keeps_rule("a new guess fits its question", fit_their_questions(before, after))
  proved require new_ones_fit

  final_ones_stay = tx.keeps_rule(
    "a final guess is never changed or taken back",
    final_ones_are_unchanged(before, after),
  )
  proved require final_ones_stay

  counts_are_right = tx.keeps_rule(
    "a guess only misses answers that are all struck out",
    count_what_they_missed(before, after),
  )
  proved require counts_are_right
}

fn are_own(before: State, after: State, user_id: Str) -> Bool {
  after.guesses.all_changes(before.guesses, ((resident_id, relative_id, _), _, _) => {
    relative_id == user_id and before.family.has((resident_id, relative_id))
  })
}

fn fit_their_questions(before: State, after: State) -> Bool {
  after.guesses.all_changes(before.guesses, ((_, relative_id, id), _, row) => {
    guess = row?.read(private_rows.read_as(relative_id)) else return row is none
    fits(after, id, guess.reply)
  })
}

fn final_ones_are_unchanged(before: State, after: State) -> Bool {
  after.guesses.all_changes(before.guesses, ((resident_id, relative_id, id), old_row, _) => {
    guess = old_row?.read(private_rows.read_as(relative_id)) else return true
    row = before.answers.get((resident_id, id)) else return true
    row.read(private_rows.read_as(resident_id))?.has_stood_since(guess.answers_missed) != true
  })
}

fn count_what_they_missed(before: State, after: State) -> Bool {
  after.guesses.all_changes(before.guesses, ((resident_id, relative_id, id), _, new_row) => {
    guess = new_row?.read(private_rows.read_as(relative_id)) else return new_row is none
    row = after.answers.get((resident_id, id))
    guess.answers_missed
      == (row?.read(private_rows.read_as(resident_id))?.missed_by_new_guess() else 0)
  })
}
