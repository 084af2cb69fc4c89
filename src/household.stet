// Gathers what one resident and their family have said, for the staff's screens to draw on.
import server/backend { Staff }
import ../share/replies { Reply }
import ../share/scores
import ../share/scores { Pair, Score }
import ../share/timing { Timing }
import ./access
import ./account
import ./answers
import ./answers { ShownAnswer, ShownOutcome }
import ./borrowing
import ./borrowing { Preference, RelativeGuess }
import ./on_record
import ./questions { ShownQuestion }
import ./state { QuestionId, State }

pub data Guesser {
  id: Text,
  name: Text,
  relationship: Text,
  guesses: Map<QuestionId, Reply>,
  score: Score,
}

// What stands of a resident's entries for one question.
pub data Status {
  answer: ShownAnswer?,
  declined: ShownOutcome?,
  last_outcome: ShownOutcome?,
  timing: Timing,
}

pub data Household { statuses: Map<QuestionId, Status>, relatives: List<Guesser> }

// Only the questions in `asked` are read, so a retired one counts for nothing.
pub fn load(
  db: State,
  staff: Staff,
  resident_id: Str,
  asked: [ShownQuestion],
  now: Moment,
) -> Household {
  claim result.is_on_record(db, resident_id, asked)
  claim every it in asked {
    on_record.is_preference(db, resident_id, asked, it.id, result.preference(it.id))
  }

  claim every it in asked {
    result.should_ask_again(it.id) == on_record.should_ask_again(db, resident_id, it.id, now)
  }

  statuses = statuses_of(db, staff, resident_id, asked, now)
  relatives = access.family(db, staff, resident_id).map((id, kinship) => {
    guesses = guesses_by(db, staff, resident_id, id, asked)
    pairs = asked.map(it => Pair {
      answer: statuses.get(it.id)?.answer?.reply,
      guess: guesses.get(it.id),
    })

    prove scores.score(pairs) == on_record.score(db, resident_id, id, asked)
    Guesser {
      id,
      name: account.name_of(db, id),
      relationship: kinship.relationship,
      guesses,
      score: scores.score(pairs),
    }
  })

  said = Household { statuses, relatives }
  prove said.is_on_record(db, resident_id, asked)
  prove every it in asked {
    on_record.is_preference(db, resident_id, asked, it.id, said.preference(it.id))
  } by {
    preference_is_on_record(said, db, resident_id, asked, it)
  }

  said
}

fn statuses_of(
  db: State,
  staff: Staff,
  resident_id: Str,
  asked: [ShownQuestion],
  now: Moment,
) -> Map<QuestionId, Status> {
  claim every it in asked {
    on_record.is_answer(db, resident_id, it.id, result.get(it.id)?.answer)
      and on_record.is_declined(db, resident_id, it.id, result.get(it.id)?.declined)
  }

  claim every it in asked {
    (result.get(it.id)?.timing == Timing.ask_again)
      == on_record.should_ask_again(db, resident_id, it.id, now)
  }

  var found = Map<QuestionId, Status>()
  for question in asked {
    log = access.answer_log(db, staff, resident_id, question.id)
    found[question.id] = Status {
      answer: log.current().map(it => answers.shown(db, it)),
      declined: log.declined().map(it => answers.shown_outcome(db, it)),
      last_outcome: log.last_outcome().map(it => answers.shown_outcome(db, it)),
      timing: log.timing(now),
    }
  }

  found
}

fn guesses_by(
  db: State,
  staff: Staff,
  resident_id: Str,
  relative_id: Str,
  asked: [ShownQuestion],
) -> Map<QuestionId, Reply> {
  claim every it in asked {
    result.get(it.id) == on_record.guess(db, resident_id, relative_id, it.id)
  }

  var found = Map<QuestionId, Reply>()
  for question in asked {
    guess = access.guess(db, staff, resident_id, relative_id, question.id) else continue
    found[question.id] = guess.reply
  }

  found
}

pub fn Household.preference(self, question_id: QuestionId) -> Preference {
  claim if @statuses.get(question_id)?.answer is some(answer) { result == :own(answer) }

  status = @statuses.get(question_id)
  borrowing.decide(status?.answer, status?.declined, @guesses_at(question_id))
}

// The latest entry that stands, if that's an outcome which the line doesn't already give.
pub fn Household.note(self, question_id: QuestionId) -> ShownOutcome? {
  status = try @statuses.get(question_id)
  latest = try status.last_outcome
  if status.answer is none and latest.kind is :rather_not_say { none } else { latest }
}

pub fn Household.should_ask_again(self, question_id: QuestionId) -> Bool {
  @statuses.get(question_id)?.timing == Timing.ask_again
}

fn Household.guesses_at(self, question_id: QuestionId) -> List<RelativeGuess> {
  claim every guess in result {
    any it in @relatives { it.lends(question_id, guess) }
  }

  claim every it in @relatives {
    if it.guesses.has(question_id) {
      any guess in result { it.lends(question_id, guess) }
    }
  }

  @relatives.filter_map(relative => RelativeGuess {
    relative_id: relative.id,
    name: relative.name,
    relationship: relative.relationship,
    score: relative.score,
    reply: try relative.guesses.get(question_id),
  })
}

// Nobody is called the closest match until they have matched something.
pub fn Household.is_closest(self, relative: Guesser) -> Bool {
  relative.score.matched > 0 and not @relatives.any(it => it.score.is_closer_than(relative.score))
}

// ## Proofs

// Whether this has the resident's current answers, and all of today's family and nobody else.
pub spec fn Household.is_on_record(
  self,
  db: State,
  resident_id: Str,
  asked: [ShownQuestion],
) -> Bool {
  (every it in asked {
    on_record.is_answer(db, resident_id, it.id, @statuses.get(it.id)?.answer)
      and on_record.is_declined(db, resident_id, it.id, @statuses.get(it.id)?.declined)
  })
    and (every it in @relatives { it.is_on_record(db, resident_id, asked) })
    and every id: Text {
      if db.family.row((resident_id, id)) is not none {
        any it in @relatives { it.id == id }
      }
    }
}

spec fn Guesser.is_on_record(self, db: State, resident_id: Str, asked: [ShownQuestion]) -> Bool {
  db.family.row((resident_id, @id))?.relationship == @relationship
    and @name == (db.names.row(@id) else "")
    and @score == on_record.score(db, resident_id, @id, asked)
    and every it in asked {
      @guesses.get(it.id) == on_record.guess(db, resident_id, @id, it.id)
    }
}

spec fn Guesser.lends(self, question_id: QuestionId, guess: RelativeGuess) -> Bool {
  guess.relative_id == @id
    and guess.name == @name
    and guess.relationship == @relationship
    and guess.score == @score
    and @guesses.get(question_id) == guess.reply
}

proof fn preference_is_on_record(
  said: Household,
  db: State,
  resident_id: Str,
  asked: [ShownQuestion],
  question: ShownQuestion,
) {
  require said.is_on_record(db, resident_id, asked), asked.has(question)
  claim on_record.is_preference(db, resident_id, asked, question.id, said.preference(question.id))

  guesses = said.guesses_at(question.id)
  prove every it in guesses { on_record.is_guess(db, resident_id, asked, question.id, it) }
  prove every id: Text {
    if on_record.may_lend(db, resident_id, id, question.id) {
      any it in guesses { it.relative_id == id }
    }
  }
}
