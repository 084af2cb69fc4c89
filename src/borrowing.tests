fn guess_by(name: Str, matched: Size, missed: Size) -> RelativeGuess {
  RelativeGuess {
    relative_id: name,
    name,
    relationship: "Niece",
    score: Score { matched, missed },
    reply: Reply { choice: "{name}'s choice" },
  }
}

fn borrowed_from(guesses: [RelativeGuess]) -> List<Text> {
  if decide(none, none, guesses) is :guessed(shown) { shown.map(guess => guess.name) } else { [] }
}

expect decide(none, none, []) == :unknown
expect borrowed_from([guess_by("Ann", 5, 5), guess_by("Bo", 3, 1)]) == ["Bo"]

expect borrowed_from([guess_by("Ann", 2, 2), guess_by("Bo", 1, 2), guess_by("Cy", 3, 3)])
  == ["Ann", "Cy"]

expect borrowed_from([guess_by("Ann", 0, 0), guess_by("Bo", 0, 0)]) == ["Ann", "Bo"]
expect borrowed_from([guess_by("Ann", 0, 9)]) == ["Ann"]

test "an old answer outranks a relative who has never missed" {
  answer = ShownAnswer {
    reply: Reply { choice: none, words: "I'd rather not say." },
    shares_words: false,
    recorded_by: "Cara",
    recorded_at: Moment.epoch(),
    struck_by: none,
  }

  expect decide(answer, none, [guess_by("Ann", 17, 0)]) == :own(answer)
}
