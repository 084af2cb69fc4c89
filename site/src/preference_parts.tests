import ../../share/replies { Reply, Words }
import ../../share/scores { Score }

// Ways to guess. A person would take those that have the same `meaning` for the same guess.
table Way        | choice: Str | words: Str      | meaning: Int {
  hymns          | "Hymns"     | ""              | 1
  hymns_and_note | "Hymns"     | "Opera"         | 1
  folk           | "Folk"      | ""              | 2
  opera          | ""          | "Opera"         | 3
  opera_loosely  | ""          | " opera "       | 3
  fado           | ""          | "Fado à Lisboa" | 4
  fado_shouted   | ""          | "FADO À LISBOA" | 4
  no_hymns       | ""          | "No hymns"      | 5
}

fn guess_at(position: Int, way: Way) -> RelativeGuess {
  RelativeGuess {
    relative_id: "{position}",
    name: "Ann",
    relationship: "Niece",
    score: Score { matched: 1, missed: 1 },
    reply: Reply {
      choice: if way.choice.is_empty() { none } else { way.choice },
      words: Words.of(way.words) else never,
    },
  }
}

test "every guess is shown once, and two are shown together just when they agree" (
  ways: List<Way>,
) {
  guesses = List.filled_by(ways.size, i => guess_at(i, ways[i]))
  groups = opinions(guesses)
  expect groups.sum(group => group.size) == guesses.size

  places = guesses.map(guess => groups.find_where(group => group.has(guess)))
  for i, place in places {
    expect place is not none
    for j in 0..i {
      expect (place == places[j]) == (ways[i].meaning == ways[j].meaning)
    }
  }
}
