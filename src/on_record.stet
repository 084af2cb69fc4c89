// What the saved rows say, in the words that claims use. Nothing here is built. It reads the tables
// for itself, so don't have it call the code that gathers a sheet or a form, which it judges.
import server/backend { User }
import server/members { Member }
import server/private_rows
import ../share/replies { Reply }
import ../share/scores { Score }
import ./answer_log { Answer, AnswerLog, Outcome }
import ./borrowing { Preference, RelativeGuess }
import ./questions { ShownQuestion }
import ./answers { ShownAnswer, ShownOutcome }
import ./roles { Role }
import ./state { QuestionId, State }

pub spec fn history(db: State, resident_id: Str, question_id: QuestionId) -> AnswerLog {
  row = db.answers.row((resident_id, question_id)) else return AnswerLog {}
  row.read(private_rows.read_as(resident_id)) else AnswerLog {}
}

// The resident's latest answer that hasn't been struck out.
pub spec fn answer(db: State, resident_id: Str, question_id: QuestionId) -> Answer? {
  row = try db.answers.row((resident_id, question_id))
  row.read(private_rows.read_as(resident_id))?.current()
}

// Whether the resident agreed to share these words, and hasn't been recorded as keeping this
// question private since. An answer that's struck out can't give that consent, but still ends it.
pub spec fn has_consent(db: State, resident_id: Str, question_id: QuestionId, words: Str) -> Bool {
  log = history(db, resident_id, question_id)
  any i in 0..log.answers.size {
    log.answers[i].reply.words == words
      and log.answers[i].struck_by is none
      and every since in i..log.answers.size { log.answers[since].shares_words }
  }
}

// The wording under which `saved` was recorded. One that doesn't say is from before any rewording.
pub spec fn asked_as(db: State, question_id: QuestionId, saved: Answer) -> Text? {
  question = try db.questions.row(question_id)
  if saved.asked_as is some(wording) { return wording }
  if question.first_wording is some(wording) { return wording }
  question.wording
}

pub spec fn guess(
  db: State,
  resident_id: Str,
  relative_id: Str,
  question_id: QuestionId,
) -> Reply? {
  row = try db.guesses.row((resident_id, relative_id, question_id))
  row.read(private_rows.read_as(relative_id))?.reply
}

// Whether the user is a relative in the family of this resident, who still lives here.
pub spec fn has_form(db: State, user: User, resident_id: Str) -> Bool {
  user.role == Role.relative.rank()
    and db.family.row((resident_id, user.id)) is not none
    and db.residents.row(resident_id)?.has_left == false
}

// Whether this account can be signed in to, and then has that form.
pub spec fn can_open_form(db: State, account: Member?, resident_id: Str) -> Bool {
  account is some(member)
    and not member.invited
    and not member.disabled
    and member.role == Role.relative.rank()
    and db.family.row((resident_id, member.id)) is not none
    and db.residents.row(resident_id)?.has_left == false
}

// Whether this question is being asked, and this account has no guess saved for it.
pub spec fn is_unguessed(db: State, account: Member?, resident_id: Str, id: QuestionId) -> Bool {
  account is some(member)
    and db.questions.row(id)?.is_retired == false
    and db.guesses.row((resident_id, member.id, id)) is none
}

// Whether there's a guess, and an answer that stands or that was recorded after those it missed.
pub spec fn is_final(
  db: State,
  resident_id: Str,
  relative_id: Str,
  question_id: QuestionId,
) -> Bool {
  row = db.guesses.row((resident_id, relative_id, question_id)) else return false
  saved = row.read(private_rows.read_as(relative_id)) else return false
  answer(db, resident_id, question_id) is not none
    or history(db, resident_id, question_id).answers.size > saved.answers_missed
}

// Whether each guess has only missed answers that are there, and struck out. That's so of a new
// home, and of guesses from before `answers_missed` was saved, which missed none.
pub spec fn missed_answers_are_struck(db: State) -> Bool {
  every resident_id: Text {
    every relative_id: Text {
      every id: QuestionId {
        row = db.guesses.row((resident_id, relative_id, id))
        if row?.read(private_rows.read_as(relative_id)) is some(saved) {
          answers = history(db, resident_id, id).answers
          saved.answers_missed <= answers.size
            and every i in 0..saved.answers_missed { answers[i].struck_by is not none }
        }
      }
    }
  }
}

// Whether each guess that was final is still there, still final and just as it was.
pub spec fn final_guesses_stay(before: State, after: State) -> Bool {
  every resident_id: Text {
    every relative_id: Text {
      every id: QuestionId {
        if is_final(before, resident_id, relative_id, id) {
          is_final(after, resident_id, relative_id, id)
            and guess(after, resident_id, relative_id, id)
              == guess(before, resident_id, relative_id, id)
        }
      }
    }
  }
}

// Whether `asked` has each question that isn't retired, once, as it was saved.
pub spec fn are_asked(db: State, asked: [ShownQuestion]) -> Bool {
  asked.all_distinct(it => it.id)
    and (every it in asked {
      db.questions.row(it.id) is some(saved)
        and not saved.is_retired
        and (it.heading, it.wording, it.choices) == (saved.heading, saved.wording, saved.choices)
    })
    and every id: QuestionId {
      if db.questions.row(id)?.is_retired == false {
        any it in asked { it.id == id }
      }
    }
}

spec fn is_match(db: State, resident_id: Str, relative_id: Str, question_id: QuestionId) -> Bool {
  answer(db, resident_id, question_id)?.reply.choice is some(choice)
    and guess(db, resident_id, relative_id, question_id)?.choice == choice
}

spec fn is_miss(db: State, resident_id: Str, relative_id: Str, question_id: QuestionId) -> Bool {
  answer(db, resident_id, question_id) is some(said)
    and guess(db, resident_id, relative_id, question_id) is some(guessed)
    and said.reply.choice != guessed.choice
}

pub spec fn score(db: State, resident_id: Str, relative_id: Str, asked: [ShownQuestion]) -> Score {
  matched = asked.count(it => is_match(db, resident_id, relative_id, it.id))
  missed = asked.count(it => is_miss(db, resident_id, relative_id, it.id))

  // Only a list that's too long for any machine has a count that isn't a Size.
  Score { matched: Size.of(matched) else 0, missed: Size.of(missed) else 0 }
}

// Whether `shown` is the resident's current answer, or none if they haven't one.
pub spec fn is_answer(
  db: State,
  resident_id: Str,
  question_id: QuestionId,
  shown: ShownAnswer?,
) -> Bool {
  saved = answer(db, resident_id, question_id) else return shown is none
  shown is some(it)
    and it.reply == saved.reply
    and it.shares_words == saved.shares_words
    and it.recorded_at == saved.recorded_at
    and it.recorded_by == (db.names.row(saved.recorded_by) else "")
}

pub spec fn is_outcome(db: State, saved: Outcome, shown: ShownOutcome) -> Bool {
  shown.kind == saved.kind
    and shown.recorded_at == saved.recorded_at
    and shown.recorded_by == (db.names.row(saved.recorded_by) else "")
}

spec fn declines(outcome: Outcome) -> Bool {
  outcome.kind is :rather_not_say and outcome.struck_by is none
}

// Whether any "Would rather not say" stands.
pub spec fn would_rather_not_say(db: State, resident_id: Str, question_id: QuestionId) -> Bool {
  any it in history(db, resident_id, question_id).outcomes { declines(it) }
}

// Whether `shown` is the latest of those, or none if there aren't any.
pub spec fn is_declined(
  db: State,
  resident_id: Str,
  question_id: QuestionId,
  shown: ShownOutcome?,
) -> Bool {
  told = shown else return not would_rather_not_say(db, resident_id, question_id)
  saved = history(db, resident_id, question_id).outcomes
  any i in 0..saved.size {
    declines(saved[i])
      and is_outcome(db, saved[i], told)
      and every later in i + 1..saved.size { not declines(saved[later]) }
  }
}

// Whether this person is in the family today, and has guessed this question.
pub spec fn may_lend(
  db: State,
  resident_id: Str,
  relative_id: Str,
  question_id: QuestionId,
) -> Bool {
  db.family.row((resident_id, relative_id)) is not none
    and guess(db, resident_id, relative_id, question_id) is not none
}

// Whether `shown` is the guess of someone in today's family, under their name and their score.
pub spec fn is_guess(
  db: State,
  resident_id: Str,
  asked: [ShownQuestion],
  question_id: QuestionId,
  shown: RelativeGuess,
) -> Bool {
  db.family.row((resident_id, shown.relative_id))?.relationship == shown.relationship
    and shown.name == (db.names.row(shown.relative_id) else "")
    and guess(db, resident_id, shown.relative_id, question_id) == shown.reply
    and shown.score == score(db, resident_id, shown.relative_id, asked)
}

// Whether `preference` is what belongs on this resident's sheet for this question.
pub spec fn is_preference(
  db: State,
  resident_id: Str,
  asked: [ShownQuestion],
  question_id: QuestionId,
  preference: Preference,
) -> Bool {
  match preference {
    :own(shown) => is_answer(db, resident_id, question_id, shown)
    :declined(shown) => answer(db, resident_id, question_id) is none
      and is_declined(db, resident_id, question_id, shown)
    :unknown => answer(db, resident_id, question_id) is none
      and not would_rather_not_say(db, resident_id, question_id)
      and every id: Text { not may_lend(db, resident_id, id, question_id) }
    :guessed(shown) => answer(db, resident_id, question_id) is none
      and not would_rather_not_say(db, resident_id, question_id)
      and not shown.is_empty()
      and (every it in shown { is_guess(db, resident_id, asked, question_id, it) })
      and every id: Text {
        if may_lend(db, resident_id, id, question_id) {
          // Nobody who has guessed is closer than those shown, and anyone left out is less close.
          theirs = score(db, resident_id, id, asked)
          (every it in shown { not theirs.is_closer_than(it.score) })
            and ((any it in shown { it.relative_id == id })
              or every it in shown { it.score.is_closer_than(theirs) })
        }
      }
  }
}

// ## When a question is due

spec fn could_not_answer(outcome: Outcome) -> Bool {
  outcome.kind is :could_not_answer and outcome.struck_by is none
}

// Whether outcome `earlier` is a "Couldn't answer", and the standing entry just before `later`.
spec fn could_not_just_before(log: AnswerLog, earlier: Int, later: Int) -> Bool {
  0 <= earlier < later < log.outcomes.size
    and could_not_answer(log.outcomes[earlier])
    and (every i in earlier + 1..later { log.outcomes[i].struck_by is not none })
    and every i, it in log.answers {
      if log.outcomes[earlier].answers_before <= i < log.outcomes[later].answers_before {
        it.struck_by is not none
      }
    }
}

pub spec fn is_third_in_a_row(log: AnswerLog, third: Int) -> Bool {
  any second in 0..third {
    could_not_just_before(log, second, third)
      and any first in 0..second { could_not_just_before(log, first, second) }
  }
}

// Whether the wait of every entry that stands has run out.
pub spec fn is_due(log: AnswerLog, now: Moment) -> Bool {
  (every it in log.answers { it.struck_by is not none or now - it.recorded_at >= 24h * 90 })
    and every i, it in log.outcomes {
      is_short = it.kind is :could_not_answer and not is_third_in_a_row(log, i)
      it.struck_by is not none or now - it.recorded_at >= if is_short { 24h * 14 } else { 24h * 90 }
    }
}

pub spec fn has_standing_entry(log: AnswerLog) -> Bool {
  (any it in log.answers { it.struck_by is none })
    or any it in log.outcomes { it.struck_by is none }
}

pub spec fn should_ask_again(
  db: State,
  resident_id: Str,
  question_id: QuestionId,
  now: Moment,
) -> Bool {
  log = history(db, resident_id, question_id)
  is_due(log, now) and has_standing_entry(log)
}
