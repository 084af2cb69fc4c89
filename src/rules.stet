// The longer tests that `State.rules` makes of every change. Each looks only at the rows that the
// change has added, edited or removed.
import server/private_rows
import server/saved_state { Tx }
import ../share/replies { Reply }
import ./answer_log { AnswerLog }
import ./roles { Role }
import ./state { QuestionId, State }

// Only an account that's being created, and so has no name yet, may be given the lowest rank.
pub fn staff_stay_staff(before: State, tx: Tx) -> Bool {
  tx.members.new_roles().all(it => it.role >= Role.carer.rank() or not before.names.has(it.id))
}

// A save doesn't say what an account's role was, so this knows a relative by their family or their
// guesses. `people.give_role` also stops one who has neither. Roles seldom change, so it can afford
// to walk the guesses.
pub fn relatives_stay_relatives(before: State, tx: Tx) -> Bool {
  tx.members.new_roles().all(it => it.role < Role.carer.rank() or not has_ties(before, it.id))
}

fn has_ties(db: State, user_id: Str) -> Bool {
  db.family.count_by(it => it.relative, user_id) > 0
    or db.guesses.all().keys().any(key => key.1 == user_id)
}

pub fn no_staff_join_a_family(before: State, after: State, tx: Tx) -> Bool {
  after.family.all_changes(before.family, ((_, relative_id), _, kinship) => {
    kinship is none or (tx.members.get(relative_id)?.role else 0) < Role.carer.rank()
  })
}

// Without its name, an old account would pass for a new one, which may be given any role.
pub fn accounts_keep_their_names(before: State, after: State, tx: Tx) -> Bool {
  after.names.all_changes(before.names, (id, _, name) => {
    name is not none or tx.members.get(id) is none
  })
}

pub fn records_are_unchanged(before: State, after: State) -> Bool {
  after.residents.all_changes(before.residents, (_, _, _) => false)
    and after.family.all_changes(before.family, (_, _, _) => false)
    and after.answers.all_changes(before.answers, (_, _, _) => false)
}

pub fn questions_stay_the_same(before: State, after: State) -> Bool {
  after.questions.all_changes(before.questions, (_, old_question, new_question) => {
    was = old_question else return true
    now = new_question else return false
    (now.topic, now.choices) == (was.topic, was.choices)
      and now.original_wording() == was.original_wording()
      and (not was.is_retired or (now.heading, now.wording) == (was.heading, was.wording))
  })
}

pub fn added_answers_say_what_was_asked(before: State, after: State) -> Bool {
  after.answers.all_changes(before.answers, ((resident_id, id), old_row, new_row) => {
    reader = private_rows.read_as(resident_id)
    log = new_row?.read(reader) else return new_row is none
    earlier = min(old_row?.read(reader)?.answers.size else 0, log.answers.size)
    log.answers[earlier..].all(answer => {
      after.questions.get(id) is some(question) and question.wording_for(answer) == question.wording
    })
  })
}

pub fn answers_only_grow(before: State, after: State, user_id: Str, now: Moment) -> Bool {
  after.answers.all_changes(before.answers, ((resident_id, _), old_row, new_row) => {
    reader = private_rows.read_as(resident_id)
    log = new_row?.read(reader) else return false
    log.answers_follow(old_row?.read(reader) else AnswerLog {}, user_id, now)
  })
}

pub fn added_outcomes_say_what_was_asked(before: State, after: State) -> Bool {
  after.answers.all_changes(before.answers, ((resident_id, id), old_row, new_row) => {
    reader = private_rows.read_as(resident_id)
    log = new_row?.read(reader) else return new_row is none
    earlier = min(old_row?.read(reader)?.outcomes.size else 0, log.outcomes.size)
    log.outcomes[earlier..].all(outcome => after.questions.get(id)?.wording == outcome.asked_as)
  })
}

pub fn outcomes_only_grow(before: State, after: State, user_id: Str, now: Moment) -> Bool {
  after.answers.all_changes(before.answers, ((resident_id, _), old_row, new_row) => {
    reader = private_rows.read_as(resident_id)
    log = new_row?.read(reader) else return false
    log.outcomes_follow(old_row?.read(reader) else AnswerLog {}, user_id, now)
  })
}

pub fn added_replies_fit(before: State, after: State) -> Bool {
  answers_fit = after.answers.all_changes(before.answers, ((resident_id, id), old_row, new_row) => {
    reader = private_rows.read_as(resident_id)
    log = new_row?.read(reader) else return new_row is none
    earlier = min(old_row?.read(reader)?.answers.size else 0, log.answers.size)
    log.answers[earlier..].all(answer => fits(after, id, answer.reply))
  })

  guesses_fit = after.guesses.all_changes(before.guesses, ((_, relative_id, id), _, row) => {
    guess = row?.read(private_rows.read_as(relative_id)) else return row is none
    fits(after, id, guess.reply)
  })

  answers_fit and guesses_fit
}

pub fn all_answers_fit(before: State, after: State) -> Bool {
  after.answers.all_changes(before.answers, ((resident_id, id), _, row) => {
    log = row?.read(private_rows.read_as(resident_id)) else return row is none
    log.answers.all(answer => fits(after, id, answer.reply))
  })
}

fn fits(db: State, question_id: QuestionId, reply: Reply) -> Bool {
  db.questions.get(question_id) is some(question) and reply.fits(question.choices)
}

pub fn guesses_are_own(before: State, after: State, user_id: Str) -> Bool {
  after.guesses.all_changes(before.guesses, ((resident_id, relative_id, _), _, _) => {
    relative_id == user_id and before.family.has((resident_id, relative_id))
  })
}

pub fn replies_are_for_those_living_here(before: State, after: State) -> Bool {
  after.answers.all_changes(before.answers, ((id, _), _, _) => lives_here(before, id))
    and after.guesses.all_changes(before.guesses, ((id, _, _), _, _) => lives_here(before, id))
}

fn lives_here(db: State, resident_id: Str) -> Bool {
  db.residents.get(resident_id)?.has_left == false
}

pub fn final_guesses_are_unchanged(before: State, after: State) -> Bool {
  after.guesses.all_changes(before.guesses, ((resident_id, relative_id, id), old_row, _) => {
    guess = old_row?.read(private_rows.read_as(relative_id)) else return true
    row = before.answers.get((resident_id, id)) else return true
    row.read(private_rows.read_as(resident_id))?.has_stood_since(guess.answers_missed) != true
  })
}

pub fn guesses_count_what_they_missed(before: State, after: State) -> Bool {
  after.guesses.all_changes(before.guesses, ((resident_id, relative_id, id), _, new_row) => {
    guess = new_row?.read(private_rows.read_as(relative_id)) else return new_row is none
    row = after.answers.get((resident_id, id))
    guess.answers_missed
      == (row?.read(private_rows.read_as(resident_id))?.missed_by_new_guess() else 0)
  })
}
