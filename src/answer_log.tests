// Compares a log's two lists with the same entries in one list, as NOTES.md describes them.

// With three ways to draw "Couldn't answer", it often comes three times in a row.
type Kind = answer | rather_not_say | could_not_1 | could_not_2 | could_not_3

data Event { kind: Kind, is_struck: Bool, days_later: u8 }

fn could_not(kind: Kind) -> Bool { kind is not :answer | :rather_not_say }

fn on_day(day: Int) -> Moment { Moment.epoch() + 24h * day }

fn AnswerLog.add(edit self, event: Event, day: Int) {
  struck_by: Text? = if event.is_struck { "dev" } else { none }
  (recorded_by, recorded_at) = ("cara", on_day(day))
  if event.kind is :answer {
    reply = Reply { choice: "Tea" }
    @answers.push(Answer { reply, shares_words: true, recorded_by, recorded_at, struck_by })
    return
  }

  kind: OutcomeKind = if could_not(event.kind) { :could_not_answer } else { :rather_not_say }
  @outcomes.push(Outcome {
    kind,
    recorded_by,
    recorded_at,
    struck_by,
    asked_as: "Tea?",
    answers_before: @answers.size,
  })
}

test "a question is due once the wait of every entry that stands has run out" (
  events: List<Event>,
) {
  var log = AnswerLog {}, today = 0, due_day = 0, standing = List<(Kind, Int)>()
  for event in events {
    today += Int(event.days_later % 20)
    log.add(event, today)
    if not event.is_struck {
      standing.push((event.kind, today))
      is_third = standing.size >= 3 and standing[standing.size - 3..].all(it => could_not(it.0))
      due_day = max(due_day, today + if could_not(event.kind) and not is_third { 14 } else { 90 })
    }

    (kind, day) = standing.last() else {
      expect log.timing(on_day(today)) is :nothing_stands and log.last_outcome() is none
      continue
    }

    expect log.timing(on_day(due_day) - 1ms) is :waiting
      and log.timing(on_day(due_day)) is :ask_again
    expect log.last_outcome()?.recorded_at == if kind is :answer { none } else { on_day(day) }
  }
}
