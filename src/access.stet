// Who may see and do what. Queries and mutations get their rows from these functions, and don't
// test the caller themselves.
import calls
import server/backend { Staff, User }
import server/members { Member }
import server/private_rows
import ../share/replies { Reply }
import ./answer_log { AnswerLog }
import ./roles { Role }
import ./state { Guess, Kinship, Profile, Question, QuestionId, Resident, State }

// Everyone who is signed in may read a question.
pub fn question(db: State, id: QuestionId) -> Question {
  db.questions.get(id) else fail calls.not_found("There's no such question.")
}

// ## Staff
// Only the server can make a `Staff`, so these can't be called for a relative.

// Either those who live here or those who have left, by id.
pub fn residents(db: State, _staff: Staff, have_left: Bool) -> Map<Text, Resident> {
  claim every id: Text {
    result.get(id)
      == if db.residents.row(id)?.has_left == have_left { db.residents.row(id) } else { none }
  }

  var found = db.residents.all().to_map()
  found.retain((_, it) => it.has_left == have_left)
  found
}

pub fn resident(db: State, _staff: Staff, id: Str) -> Resident {
  db.residents.get(id) else fail calls.not_found("There's no such resident.")
}

pub fn resident_living_here(db: State, staff: Staff, id: Str) -> Resident {
  found = resident(db, staff, id)
  if found.has_left {
    fail calls.invalid("{found.profile.name} has left the home, so this can't be changed.")
  }

  found
}

// By each relative's id.
pub fn family(db: State, _staff: Staff, resident_id: Str) -> Map<Text, Kinship> {
  claim every id: Text { result.get(id) == db.family.row((resident_id, id)) }

  var relatives = Map<Text, Kinship>()
  rows = db.family.all().under(resident_id).to_list()
  for done, (key, kinship) in rows {
    invariant every id, kin in relatives { db.family.row((resident_id, id)) == kin }
    invariant every row in rows[..done] { relatives.has(row.0.1) }

    relatives[key.1] = kinship
  }

  prove every id: Text {
    if db.family.row((resident_id, id)) is not none {
      rows.map(row => row.0).has((resident_id, id))
    }
  }

  relatives
}

pub fn answer_log(
  db: State,
  _staff: Staff,
  resident_id: Str,
  question_id: QuestionId,
) -> AnswerLog {
  row = db.answers.get((resident_id, question_id)) else return AnswerLog {}
  row.read(private_rows.read_as(resident_id)) else panic("a resident owns their answers")
}

pub fn guess(
  db: State,
  _staff: Staff,
  resident_id: Str,
  relative_id: Str,
  question_id: QuestionId,
) -> Guess? {
  row = try db.guesses.get((resident_id, relative_id, question_id))
  row.read(private_rows.read_as(relative_id))
}

// ## Relatives

// A caller who is in this resident's family. Only `relative` makes one.
pub check Relative {
  pub readonly id: Text,
  pub readonly resident_id: Text,
  pub readonly resident: Profile,
}

// Everyone who is refused gets the same words, so they can't tell who lives here.
pub fn relative(db: State, user: User, resident_id: Str) -> Relative {
  claim succeeds
    == (user.role == Role.relative.rank()
      and db.family.row((resident_id, user.id)) is not none
      and db.residents.row(resident_id)?.has_left == false)
  claim if succeeds { result.id == user.id and result.resident_id == resident_id }

  is_family = user.role == Role.relative.rank() and db.family.has((resident_id, user.id))
  if is_family and db.residents.get(resident_id) is some(found) and not found.has_left {
    return Relative { id: user.id, resident_id, resident: found.profile }
  }

  fail calls.not_found("That form isn't open to you. If it should be, ask the home's staff.")
}

// The ids of the residents whose forms are open to this user.
pub fn residents_of(db: State, user: User) -> List<Text> {
  claim every id: Text {
    result.has(id)
      == (db.family.row((id, user.id)) is not none and db.residents.row(id)?.has_left == false)
  }

  keys = db.family.all_with_key(it => it.relative, user.id).keys()
  prove every key in keys { key.1 == user.id and db.family.row(key) is not none }
  prove every id: Text {
    if db.family.row((id, user.id)) is not none { keys.has((id, user.id)) }
  }

  ids = keys.map(key => key.0)
  ids.filter(id => db.residents.get(id)?.has_left == false)
}

pub fn own_guess(db: State, caller: Relative, question_id: QuestionId) -> Guess? {
  row = try db.guesses.get((caller.resident_id, caller.id, question_id))
  row.read(private_rows.read_as(caller.id))
}

// A guess stays final if the answer is struck out, since the relative may have seen it.
pub fn is_guess_final(db: State, caller: Relative, question_id: QuestionId) -> Bool {
  given = own_guess(db, caller, question_id) else return false
  row = db.answers.get((caller.resident_id, question_id)) else return false
  row.read(private_rows.read_as(caller.resident_id))?.has_stood_since(given.answers_missed) == true
}

// This is for saving with a guess. It gives away a strike-out, so it mustn't reach the relative.
pub fn answers_missed(db: State, caller: Relative, question_id: QuestionId) -> Size {
  row = db.answers.get((caller.resident_id, question_id)) else return 0
  row.read(private_rows.read_as(caller.resident_id))?.missed_by_new_guess() else 0
}

// This is the only way that an answer reaches a relative.
pub fn revealed_answer(db: State, caller: Relative, question_id: QuestionId) -> Reply? {
  claim if db.guesses.row((caller.resident_id, caller.id, question_id)) is none { result is none }

  if not is_guess_final(db, caller, question_id) { return none }
  row = try db.answers.get((caller.resident_id, question_id))
  answer = try row.read(private_rows.read_as(caller.resident_id))?.current()
  answer.for_family()
}

// ## Reminders

// A relative who can sign in and open this resident's form. Only `addressee` makes one.
pub check Addressee {
  pub readonly id: Text,
  pub readonly email: Text,
  pub readonly resident_id: Text,
  pub readonly resident: Profile,
}

// `account` is none if their invitation was withdrawn. These refusals are only for staff to read.
pub fn addressee(db: State, account: Member?, resident_id: Str) -> Addressee {
  found = db.residents.get(resident_id) else fail calls.not_found("There's no such resident.")
  if found.has_left {
    fail calls.invalid("{found.profile.name} has left the home, so their form is closed.")
  }

  member = account else fail calls.invalid(not_in_family)
  if member.role != Role.relative.rank() or not db.family.has((resident_id, member.id)) {
    fail calls.invalid(not_in_family)
  }

  check_is_enabled(member)
  if member.invited {
    fail calls.invalid("They haven't accepted their invitation yet.")
  }

  Addressee { id: member.id, email: member.name, resident_id, resident: found.profile }
}

pub const not_in_family = "They're no longer in this family."

pub fn check_is_enabled(member: Member) {
  if member.disabled {
    fail calls.invalid(
      "That account is disabled. Let them sign in again on the People screen first."
    )
  }
}

pub fn has_guessed(db: State, relative: Addressee, question_id: QuestionId) -> Bool {
  db.guesses.has((relative.resident_id, relative.id, question_id))
}
