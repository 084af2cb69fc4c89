// Asking a resident the questions, and recording what they say.
import calls { Seen }
import server/backend { Now, Staff, Tx }
import server/private_rows { Private }
import ../share/outcomes { OutcomeKind }
import ../share/replies { Reply }
import ../share/timing { Timing }
import ./access
import ./account
import ./answer_log { Answer, AnswerLog, Outcome }
import ./on_record
import ./questions
import ./questions { ShownQuestion }
import ./state { Question, QuestionId, State }

// An answer as staff see it, with names in place of ids.
pub data ShownAnswer {
  reply: Reply,
  shares_words: Bool,
  recorded_by: Text,
  recorded_at: Moment,
  struck_by: Text?,
}

pub data ShownOutcome {
  kind: OutcomeKind,
  recorded_by: Text,
  recorded_at: Moment,
  struck_by: Text?,
}

// `position` is for `strike_outcome`.
pub type ShownEntry = answer(ShownAnswer) | outcome(ShownOutcome, position: Int)

// `asked_as` is the question's wording when the entry was recorded, unless that's today's.
pub data HistoryRow { entry: ShownEntry, asked_as: Text? }

// `revision` changes whenever an entry is recorded or struck out. The history is newest first.
pub data Prompt {
  question: ShownQuestion,
  current: ShownAnswer?,
  last_outcome: OutcomeKind?,  // The latest entry that stands, if that's an outcome.
  timing: Timing,
  history: List<HistoryRow>,
  revision: Int,
}

pub fn shown(db: State, answer: Answer) -> ShownAnswer {
  ShownAnswer {
    reply: answer.reply,
    shares_words: answer.shares_words,
    recorded_by: account.name_of(db, answer.recorded_by),
    recorded_at: answer.recorded_at,
    struck_by: answer.struck_by.map(id => account.name_of(db, id)),
  }
}

pub fn shown_outcome(db: State, outcome: Outcome) -> ShownOutcome {
  ShownOutcome {
    kind: outcome.kind,
    recorded_by: account.name_of(db, outcome.recorded_by),
    recorded_at: outcome.recorded_at,
    struck_by: outcome.struck_by.map(id => account.name_of(db, id)),
  }
}

fn history_row(question: Question, entry: ShownEntry, wording: Text) -> HistoryRow {
  HistoryRow { entry, asked_as: if wording == question.wording { none } else { wording } }
}

fn answer_row(db: State, question: Question, answer: Answer) -> HistoryRow {
  history_row(question, :answer(shown(db, answer)), question.wording_for(answer))
}

// Answers and outcomes together, with the newest first.
fn history_of(db: State, question: Question, log: AnswerLog) -> List<HistoryRow> {
  spec answers = log.answers.reversed().map(answer => answer_row(db, question, answer))
  claim identical(result.filter(it => it.entry is :answer(_)), answers)

  var history = log.answers.reversed().map(answer => answer_row(db, question, answer))
  for i, outcome in log.outcomes {
    invariant identical(history.filter(it => it.entry is :answer(_)), answers)

    row = history_row(question, :outcome(shown_outcome(db, outcome), i), outcome.asked_as)
    answers_since = log.answers.size - outcome.answers_before
    history.insert(answers_since, row)
  }

  history
}

fn revision_of(log: AnswerLog) -> Int {
  log.answers.size
    + log.answers.count(it => it.struck_by is not none)
    + log.outcomes.size
    + log.outcomes.count(outcome => outcome.struck_by is not none)
}

// This has no guesses in it, since seeing one could lead the resident or whoever is asking.
export query interview(staff: Staff, db: State, now: Now, resident_id: Text) -> List<Prompt> {
  // A history has every answer, and each says what was asked just if that isn't today's wording.
  claim if succeeds {
    every prompt in result {
      saved = on_record.history(db, resident_id, prompt.question.id).answers
      answers = prompt.history.filter(it => it.entry is :answer(_))
      answers.size == saved.size and every i, it in answers {
        recorded = saved[saved.size - 1 - i]
        it.entry is :answer(answer)
          and answer.reply == recorded.reply
          and on_record.asked_as(db, prompt.question.id, recorded)
            == (it.asked_as else prompt.question.wording)
          and it.asked_as != prompt.question.wording
      }
    }
  }

  claim if succeeds {
    every prompt in result {
      prompt.timing.is_due()
        == on_record.is_due(on_record.history(db, resident_id, prompt.question.id), now)
    }
  }

  _ = access.resident(db, staff, resident_id)
  questions.asked(db).map(question => {
    log = access.answer_log(db, staff, resident_id, question.id)
    Prompt {
      question,
      current: log.current().map(answer => shown(db, answer)),
      last_outcome: log.last_outcome()?.kind,
      timing: log.timing(now),
      history: history_of(db, access.question(db, question.id), log),
      revision: revision_of(log),
    }
  })
}

export mutation record(
  staff: Staff,
  edit db: State,
  edit tx: Tx,
  resident_id: Text,
  question_id: QuestionId,
  seen_revision: Seen<Int>,
  seen_wording: Seen<Text>,
  reply: Reply,
  shares_words: Bool,
) {
  // What was sent becomes the current answer, and is shared only if the resident agreed.
  claim if succeeds {
    on_record.answer(db, resident_id, question_id) is some(current)
      and current.reply == reply
      and current.shares_words == shares_words
  }

  // It's in the carer's own name.
  claim if succeeds {
    was = on_record.history(old db, resident_id, question_id)
    on_record.history(db, resident_id, question_id).answers_follow(was, tx.user_id, tx.now)
  }

  // It's put down to today's wording, which is the one that the carer saw.
  claim if succeeds {
    on_record.answer(db, resident_id, question_id) is some(current)
      and on_record.asked_as(db, question_id, current) == seen_wording.value
      and db.questions.row(question_id)?.wording == seen_wording.value
  }

  // It's added to that one history, in which nothing else changes.
  claim db.answers.differs_only_at(old db.answers, (resident_id, question_id))
  claim if succeeds {
    was = on_record.history(old db, resident_id, question_id).answers
    now = on_record.history(db, resident_id, question_id).answers
    now.size == was.size + 1 and every i, answer in was { now[i] == answer }
  }

  var log = log_to_change(db, staff, resident_id, question_id, seen_revision)
  questions.check_reply(db, question_id, reply)
  wording = wording_to_record(db, question_id, seen_wording)
  log.answers.push(Answer {
    reply,
    shares_words,
    recorded_by: tx.user_id,
    recorded_at: tx.now,
    asked_as: wording,
  })

  db.answers.put((resident_id, question_id), Private(resident_id, log))
}

// Strikes out the current answer, which brings back the one before it.
export mutation strike_out(
  staff: Staff,
  edit db: State,
  edit tx: Tx,
  resident_id: Text,
  question_id: QuestionId,
  seen_revision: Seen<Int>,
) {
  // The latest answer that stood is struck out, and no other.
  claim db.answers.differs_only_at(old db.answers, (resident_id, question_id))
  claim if succeeds {
    was = on_record.history(old db, resident_id, question_id).answers
    now = on_record.history(db, resident_id, question_id).answers
    now.size == was.size and any struck in 0..was.size {
      was[struck].struck_by is none
        and now[struck] == Answer { ..was[struck], struck_by: tx.user_id }
        and (every i in struck + 1..was.size { was[i].struck_by is not none })
        and every i in 0..was.size { i == struck or now[i] == was[i] }
    }
  }

  var log = log_to_change(db, staff, resident_id, question_id, seen_revision)
  position = log.answers.find_last_where(it => it.struck_by is none)
    else fail calls.invalid("There's no answer to strike out.")
  log.answers[position].struck_by = tx.user_id
  db.answers.put((resident_id, question_id), Private(resident_id, log))
}

export mutation record_outcome(
  staff: Staff,
  edit db: State,
  edit tx: Tx,
  resident_id: Text,
  question_id: QuestionId,
  seen_revision: Seen<Int>,
  seen_wording: Seen<Text>,
  kind: OutcomeKind,
) {
  // It's added to that one history, for a question that's being asked as the carer saw it.
  claim if succeeds {
    was = on_record.history(old db, resident_id, question_id).outcomes
    now = on_record.history(db, resident_id, question_id).outcomes
    now.size == was.size + 1
      and (every i, outcome in was { now[i] == outcome })
      and now[was.size].kind == kind
      and db.questions.row(question_id)?.wording == seen_wording.value
      and db.questions.row(question_id)?.is_retired == false
  }

  // It never takes the resident's own answer off their sheet, or makes its words private.
  claim if succeeds {
    on_record.answer(db, resident_id, question_id)
      == on_record.answer(old db, resident_id, question_id)
  }

  // No answer changes, and nothing else that a relative's calls could read.
  claim identical(db, State { ..old db, answers: db.answers })
  claim db.answers.differs_only_at(old db.answers, (resident_id, question_id))
  claim if succeeds {
    identical(
      on_record.history(db, resident_id, question_id).answers,
      on_record.history(old db, resident_id, question_id).answers,
    )
  }

  var log = log_to_change(db, staff, resident_id, question_id, seen_revision)
  wording = wording_to_record(db, question_id, seen_wording)
  log.outcomes.push(Outcome {
    kind,
    recorded_by: tx.user_id,
    recorded_at: tx.now,
    asked_as: wording,
    answers_before: log.answers.size,
  })

  db.answers.put((resident_id, question_id), Private(resident_id, log))
}

// `position` is among this question's outcomes, from the oldest.
export mutation strike_outcome(
  staff: Staff,
  edit db: State,
  edit tx: Tx,
  resident_id: Text,
  question_id: QuestionId,
  seen_revision: Seen<Int>,
  position: Int,
) {
  // That outcome is struck out, and no other.
  claim if succeeds {
    was = on_record.history(old db, resident_id, question_id).outcomes
    now = on_record.history(db, resident_id, question_id).outcomes
    0 <= position < was.size and now.size == was.size and every i, outcome in was {
      now[i] == if i == position { Outcome { ..outcome, struck_by: tx.user_id } } else { outcome }
    }
  }

  // No answer changes, and nothing else that a relative's calls could read.
  claim identical(db, State { ..old db, answers: db.answers })
  claim db.answers.differs_only_at(old db.answers, (resident_id, question_id))
  claim if succeeds {
    identical(
      on_record.history(db, resident_id, question_id).answers,
      on_record.history(old db, resident_id, question_id).answers,
    )
  }

  var log = log_to_change(db, staff, resident_id, question_id, seen_revision)
  stands = log.outcomes.get(position) is some(outcome) and outcome.struck_by is none
  if not stands { fail calls.invalid("There's no such entry to strike out.") }
  log.outcomes[position].struck_by = tx.user_id
  db.answers.put((resident_id, question_id), Private(resident_id, log))
}

fn wording_to_record(db: State, question_id: QuestionId, seen_wording: Seen<Text>) -> Text {
  wording = questions.still_asked(db, question_id).wording
  seen_wording.check_unchanged(
    wording,
    "This question has just been reworded. Ask it as it now reads, and try again.",
  )

  wording
}

fn log_to_change(
  db: State,
  staff: Staff,
  resident_id: Str,
  question_id: QuestionId,
  seen_revision: Seen<Int>,
) -> AnswerLog {
  _ = access.resident_living_here(db, staff, resident_id)
  log = access.answer_log(db, staff, resident_id, question_id)
  seen_revision.check_unchanged(
    revision_of(log),
    "Someone else has just changed this answer. Read theirs, and try again if it's still needed.",
  )

  log
}
