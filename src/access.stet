// Who may see and do what. Queries and mutations get their rows from these functions, and don't
// test the caller themselves. Only the server can make a `Staff`, so a function that takes one
// can't be called for a relative.
import calls
import server/backend { Staff }
import server/private_rows
import ./answer_log { AnswerLog }
import ./state { Kinship, Question, QuestionId, Resident, State }

// Everyone who lives here or once did, by id.
pub fn residents(db: State, _staff: Staff) -> Map<Text, Resident> { db.residents.all().to_map() }

pub fn resident(db: State, _staff: Staff, id: Str) -> Resident {
  db.residents.get(id) else fail calls.not_found("There's no such resident.")
}

pub fn resident_living_here(db: State, staff: Staff, id: Str) -> Resident {
  found = resident(db, staff, id)
  if found.has_left {
    fail calls.invalid("{found.profile.name} has left the home, so this can't be changed.")
  }

  found
}

// By each relative's id.
pub fn family(db: State, _staff: Staff, resident_id: Str) -> Map<Text, Kinship> {
  var relatives = Map<Text, Kinship>()
  for row in db.family.all().under(resident_id) { relatives[row.key().1] = row.value() }
  relatives
}

pub fn answer_log(
  db: State,
  _staff: Staff,
  resident_id: Str,
  question_id: QuestionId,
) -> AnswerLog {
  row = db.answers.get((resident_id, question_id)) else return AnswerLog {}
  row.read(private_rows.read_as(resident_id)) else panic("a resident owns their answers")
}

// Everyone who is signed in may read a question.
pub fn question(db: State, id: QuestionId) -> Question {
  db.questions.get(id) else fail calls.not_found("There's no such question.")
}
