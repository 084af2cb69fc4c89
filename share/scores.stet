// How well a relative's guesses match what a resident has said.
import ./replies { Reply }

pub type Verdict = matched | missed | not_counted

// Only the choices are compared. Two people who both say "Something else" may mean anything.
pub fn compare(answer: Reply, guess: Reply) -> Verdict {
  claim (result == :matched) == (answer.choice is some(choice) and guess.choice == choice)
  claim (result == :not_counted) == (answer.choice is none and guess.choice is none)

  if answer.choice != guess.choice { return :missed }
  if answer.choice is none { :not_counted } else { :matched }
}

// What a resident and one relative replied to the same question, if they have.
pub data Pair { answer: Reply?, guess: Reply? }

pub fn Pair.verdict(self) -> Verdict {
  claim if (@answer, @guess) is (some(answer), some(guess)) {
    result == compare(answer, guess)
  } else {
    result == :not_counted
  }

  compare(@answer else return :not_counted, @guess else return :not_counted)
}

pub data Score { matched: Size, missed: Size }

pub fn score(pairs: [Pair]) -> Score {
  claim result.matched == pairs.count(pair => pair.verdict() == :matched)
  claim result.missed == pairs.count(pair => pair.verdict() == :missed)

  Score {
    matched: pairs.count(pair => pair.verdict() == :matched),
    missed: pairs.count(pair => pair.verdict() == :missed),
  }
}

pub fn Score.compared(self) -> Int { Int(@matched) + @missed }

// Compares the two shares exactly. Having nothing to compare counts as having no matches.
pub fn Score.is_closer_than(self, other: Score) -> Bool {
  claim if @matched == 0 { not result }
  claim if @matched > 0 and other.matched == 0 { result }
  claim if @matched > 0 and other.matched > 0 {
    result == (@matched * (other.matched + other.missed) > other.matched * (@matched + @missed))
  }

  i128(@matched) * max(other.compared(), 1) > i128(other.matched) * max(@compared(), 1)
}

// A score from this few comparisons could easily be luck. With none, there's no score to doubt.
pub fn Score.is_early(self) -> Bool { 0 < @compared() < 5 }

pub fn Score.summary(self) -> Text {
  if @compared() == 0 { "nothing to compare yet" } else { "{@matched} of {@compared()} matched" }
}
