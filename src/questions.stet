// The questions that the home asks. Answers and guesses depend on what a question means, so a
// manager may only reword one. To ask something else, they retire it and add another.
import calls { Seen }
import unicode
import server/backend { Staff, Tx }
import server/rules
import ../share/outcomes { OutcomeKind }
import ../share/replies { Reply }
import ../share/topics { Topic }
import ./access
import ./answer_log { Answer }
import ./on_record
import ./roles
import ./standard_questions
import ./state { Choices, database, Heading, Question, QuestionId, State, Wording }

pub data ShownQuestion {
  key id: QuestionId,
  topic: Topic,
  heading: Text,
  wording: Text,
  choices: List<Text>,
  is_retired: Bool,
  times_reworded: Int,
}

fn shown(id: QuestionId, question: Question) -> ShownQuestion {
  Question { topic, heading, wording, choices, is_retired, first_wording: _, times_reworded } =
    question
  ShownQuestion { id, topic, heading, wording, choices, is_retired, times_reworded }
}

pub fn add_standard_once() {
  database.change(rules.no_caller(), (db, _) => {
    if db.questions.size() > 0 { return }
    for i, question in standard_questions.all { db.questions.insert(i + 1, question) }
  })
}

fn in_order(db: State) -> List<ShownQuestion> {
  claim result.all_distinct(it => it.id)
  claim every it in result {
    db.questions.row(it.id) is some(saved) and it == shown(it.id, saved)
  }

  claim every id: QuestionId {
    if db.questions.row(id) is not none {
      any it in result { it.id == id }
    }
  }

  rows = db.questions.all().to_list()
  rows.map(((id, question)) => shown(id, question)).sorted_by(it => Int(it.topic))
}

// The questions that are being asked, from morning to night.
pub fn asked(db: State) -> List<ShownQuestion> {
  claim on_record.are_asked(db, result)

  in_order(db).filter(it => not it.is_retired)
}

pub fn still_asked(db: State, id: QuestionId) -> Question {
  question = access.question(db, id)
  if question.is_retired {
    fail calls.invalid("The home has stopped asking that question.")
  }

  question
}

// Refuses an answer or a guess that isn't a reply to this question.
pub fn check_reply(db: State, id: QuestionId, reply: Reply) {
  if reply.fits(still_asked(db, id).choices) { return }
  if reply.choice is none {
    fail calls.invalid("Pick one of the choices, or write what it is instead.", field: "words")
  }

  fail calls.invalid("That isn't one of this question's choices.", field: "choice")
}

export query list(_: Staff, db: State) -> List<ShownQuestion> { in_order(db) }

// `choices` has one on each line.
export mutation add(
  _: Staff,
  edit db: State,
  edit tx: Tx,
  topic: Topic,
  heading: Heading,
  wording: Wording,
  choices: Text,
) {
  roles.check_is_manager(tx.role)
  check_heading_is_free(db, heading)
  question = Question { topic, heading, wording, choices: read_choices(choices) }

  // No question is ever removed, so the next number is free.
  db.questions.insert(db.questions.size() + 1, question)
}

// `seen` is how many times it had been reworded when the manager began.
export mutation reword(
  _: Staff,
  edit db: State,
  edit tx: Tx,
  id: QuestionId,
  seen: Seen<Int>,
  heading: Heading,
  wording: Wording,
) {
  // The new text is saved, on a question that's being asked and that nobody has reworded meanwhile.
  claim if succeeds {
    (old db).questions.row(id) is some(before)
      and db.questions.row(id) is some(after)
      and not before.is_retired
      and not after.is_retired
      and before.times_reworded == seen.value
      and (after.heading, after.wording) == (heading, wording)
      and (after == before or after.times_reworded > before.times_reworded)
  }

  // No answer or guess is touched, and each answer was still asked in the same words.
  claim identical(db, State { ..old db, questions: db.questions })
  claim db.questions.differs_only_at(old db.questions, id)
  claim every answer: Answer {
    on_record.asked_as(db, id, answer) == on_record.asked_as(old db, id, answer)
  }

  roles.check_is_manager(tx.role)
  was = still_asked(db, id)
  seen.check_unchanged(
    was.times_reworded,
    "Someone else has just reworded this as “{was.heading} · {was.wording}”. Cancel, and start again if it's still needed.",
  )

  if (heading, wording) == (was.heading, was.wording) { return }
  check_heading_is_free(db, heading, except: id)
  db.questions.put(id, Question {
    ..was,
    heading,
    wording,
    first_wording: was.original_wording(),
    times_reworded: was.times_reworded + 1,
  })
}

// How many of those who live here have an answer, which retiring the question takes off their
// sheet.
export query answer_count(staff: Staff, db: State, id: QuestionId) -> Int {
  roles.check_is_manager(staff.role)
  access.residents(db, staff, have_left: false)
    .count((resident_id, _) => { access.answer_log(db, staff, resident_id, id).has_answer() })
}

export mutation set_retired(
  _: Staff,
  edit db: State,
  edit tx: Tx,
  id: QuestionId,
  is_retired: Bool,
) {
  roles.check_is_manager(tx.role)
  question = access.question(db, id)
  if question.is_retired and not is_retired { check_heading_is_free(db, question.heading) }
  db.questions.put(id, Question { ..question, is_retired })
}

// A sheet names each line by its heading alone.
fn check_heading_is_free(db: State, heading: Str, except: QuestionId? = none) {
  key = unicode.name_key(heading)
  if asked(db).any(it => it.id != except and unicode.name_key(it.heading) == key) {
    fail calls.invalid("A question called “{heading}” is already being asked.", field: "heading")
  }
}

fn read_choices(text: Str) -> Choices {
  choices = text.lines().map(line => Text(unicode.trim(line))).filter(line => not line.is_blank())
  keys = Set.of(choices.map(choice => unicode.name_key(choice)))
  if keys.size < choices.size {
    fail calls.invalid("Two of those choices are the same.", field: "choices")
  }

  if keys.has("something else") {
    fail calls.invalid("Leave out “Something else”, which every question has.", field: "choices")
  }

  if choices.filter_map(choice => outcome_called(choice)).first() is some(outcome) {
    fail calls.invalid(
      "Leave out “{outcome.label}”, which staff can record for every question.",
      field: "choices",
    )
  }

  Choices.of(choices)
    else fail calls.invalid("Give 2 to 8 choices, of up to 40 characters each.", field: "choices")
}

fn outcome_called(choice: Str) -> OutcomeKind? {
  key = unicode.name_key(choice).replace("’", "'").replace("‘", "'")
  OutcomeKind.all.first_where(it => unicode.name_key(it.label) == key)
}
