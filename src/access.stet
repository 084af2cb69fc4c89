// Who may see and do what. Queries and mutations get their rows from these functions, and don't
// test the caller themselves. Only the server can make a `Staff`, so a function that takes one
// can't be called for a relative.
import calls
import server/backend { Staff }
import ./state { Question, QuestionId, Resident, State }

// Everyone who lives here or once did, by id.
pub fn residents(db: State, _staff: Staff) -> Map<Text, Resident> { db.residents.all().to_map() }

pub fn resident(db: State, _staff: Staff, id: Str) -> Resident {
  db.residents.get(id) else fail calls.not_found("There's no such resident.")
}

// Everyone who is signed in may read a question.
pub fn question(db: State, id: QuestionId) -> Question {
  db.questions.get(id) else fail calls.not_found("There's no such question.")
}
