// Decides what goes on one line of a sheet: the resident's own answer, or that they'd rather not
// say, or else a borrowed guess.
import ../share/replies { Reply }
import ../share/scores { Score }
import ./answers { ShownAnswer, ShownOutcome }

// `score` is how that relative has done on all of this resident's questions.
pub data RelativeGuess {
  key relative_id: Text,
  name: Text,
  relationship: Text,
  score: Score,
  reply: Reply,
}

// What a line gives. There are several guesses when the closest relatives are equally accurate.
pub type Preference =
  | own(ShownAnswer)
  | declined(ShownOutcome)
  | guessed(List<RelativeGuess>)
  | unknown

pub fn decide(
  answer: ShownAnswer?,
  declined: ShownOutcome?,
  guesses: [RelativeGuess],
) -> Preference {
  // A resident's own answer always wins, and nothing else is ever passed off as one.
  claim if answer is some(own) { result == :own(own) } else { result is not :own(_) }

  // Otherwise, the line says that they would rather not say just if they've said so.
  claim if answer is none and declined is some(told) {
    result == :declined(told)
  } else {
    result is not :declined(_)
  }

  // A line is blank only if nobody has said anything.
  claim (result is :unknown) == (answer is none and declined is none and guesses.is_empty())

  // A guess is shown exactly when no more accurate relative has made one.
  claim if result is :guessed(shown) {
    not shown.is_empty()
      and (every guess in shown { guesses.has(guess) and is_unbeaten(guess, guesses) })
      and (every guess in guesses {
        if is_unbeaten(guess, guesses) { shown.has(guess) }
      })
  }

  // Nobody's guess is hidden behind that of a relative who is just as accurate.
  claim if result is :guessed(shown) {
    every kept in shown {
      every guess in guesses { shown.has(guess) or kept.score.is_closer_than(guess.score) }
    }
  }

  if answer is some(own) { return :own(own) }
  if declined is some(told) { return :declined(told) }
  best = best_score(guesses.map(guess => guess.score)) else return :unknown
  :guessed(guesses.filter(guess => not best.is_closer_than(guess.score)))
}

spec fn is_unbeaten(guess: RelativeGuess, guesses: [RelativeGuess]) -> Bool {
  every other in guesses { not other.score.is_closer_than(guess.score) }
}

pub fn best_score(scores: [Score]) -> Score? {
  claim (result is none) == scores.is_empty()
  claim if result is some(best) {
    scores.has(best) and every score in scores { not score.is_closer_than(best) }
  }

  var best = try scores.first()
  for score in scores {
    if score.is_closer_than(best) { best = score }
  }

  best
}
