// Gathers what one resident and their family have said, for the staff's screens to draw on.
import server/backend { Staff }
import ../share/replies { Reply }
import ../share/scores
import ../share/scores { Pair, Score }
import ./access
import ./account
import ./answers
import ./answers { ShownAnswer }
import ./borrowing
import ./borrowing { Entry, RelativeGuess }
import ./questions { ShownQuestion }
import ./state { QuestionId, State }

pub data Guesser {
  id: Text,
  name: Text,
  relationship: Text,
  guesses: Map<QuestionId, Reply>,
  score: Score,
}

pub data Household { answers: Map<QuestionId, ShownAnswer>, relatives: List<Guesser> }

// Only the questions in `asked` are read, so a retired one counts for nothing.
pub fn load(
  db: State,
  staff: Staff,
  resident_id: Str,
  asked: [ShownQuestion],
  now: Moment,
) -> Household {
  own = current_answers(db, staff, resident_id, asked, now)
  relatives = access.family(db, staff, resident_id).map((id, kinship) => {
    guesses = guesses_by(db, staff, resident_id, id, asked)
    pairs = asked.map(it => Pair { answer: own.get(it.id)?.reply, guess: guesses.get(it.id) })
    Guesser {
      id,
      name: account.name_of(db, id),
      relationship: kinship.relationship,
      guesses,
      score: scores.score(pairs),
    }
  })

  Household { answers: own, relatives }
}

fn current_answers(
  db: State,
  staff: Staff,
  resident_id: Str,
  asked: [ShownQuestion],
  now: Moment,
) -> Map<QuestionId, ShownAnswer> {
  var found = Map<QuestionId, ShownAnswer>()
  for question in asked {
    answer = access.answer_log(db, staff, resident_id, question.id).current() else continue
    found[question.id] = answers.shown(db, answer, now)
  }

  found
}

fn guesses_by(
  db: State,
  staff: Staff,
  resident_id: Str,
  relative_id: Str,
  asked: [ShownQuestion],
) -> Map<QuestionId, Reply> {
  var found = Map<QuestionId, Reply>()
  for question in asked {
    guess = access.guess(db, staff, resident_id, relative_id, question.id) else continue
    found[question.id] = guess.reply
  }

  found
}

pub fn Household.entry(self, question_id: QuestionId) -> Entry {
  claim if @answers.get(question_id) is some(answer) { result == :own(answer) }

  guesses = @relatives.filter_map(relative => RelativeGuess {
    relative_id: relative.id,
    name: relative.name,
    relationship: relative.relationship,
    score: relative.score,
    reply: try relative.guesses.get(question_id),
  })

  borrowing.decide(@answers.get(question_id), guesses)
}

// Nobody is called the closest match until they have matched something.
pub fn Household.is_closest(self, relative: Guesser) -> Bool {
  relative.score.matched > 0 and not @relatives.any(it => it.score.is_closer_than(relative.score))
}
