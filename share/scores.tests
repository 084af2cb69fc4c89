fn out_of(matched: Size, compared: Size) -> Score { Score { matched, missed: compared - matched } }

fn are_level(a: Score, b: Score) -> Bool { not a.is_closer_than(b) and not b.is_closer_than(a) }

expect out_of(3, 4).is_closer_than(out_of(5, 10))
expect out_of(1, 1).is_closer_than(out_of(9, 10))
expect out_of(1, 18).is_closer_than(out_of(0, 0))
expect are_level(out_of(2, 4), out_of(3, 6))
expect are_level(out_of(0, 0), out_of(0, 5))

// Both of these round to 67%.
expect out_of(67, 100).is_closer_than(out_of(2, 3))

expect out_of(4, 4).is_early() and not out_of(0, 5).is_early()
expect out_of(0, 1).is_early() and not out_of(0, 0).is_early()

test "only questions that both have replied to are counted" {
  (tea, coffee) = (Reply { choice: "Tea" }, Reply { choice: "Coffee" })
  other = Reply { choice: none, words: "Bovril" }
  pairs = [
    Pair { answer: tea, guess: Reply { ..tea, words: "Always." } },
    Pair { answer: tea, guess: coffee },
    Pair { answer: tea, guess: other },
    Pair { answer: other, guess: tea },
    Pair { answer: other, guess: other },
    Pair { answer: tea, guess: none },
    Pair { answer: none, guess: tea },
  ]
  expect score(pairs).summary() == "1 of 4 matched"
  expect score([]).summary() == "nothing to compare yet"
}
