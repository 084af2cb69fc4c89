// Each time that a resident has been asked one question, and what came of it.
import calls
import widgets/dialog
import ../../src/answers { HistoryRow, Prompt, ShownAnswer, ShownEntry }
import ../../src/residents { ShownResident }
import ./preference_parts { ToldTo }
import ./reply_parts { OwnWords }

pub view AnswerHistory(resident: ShownResident, prompt: Prompt) {
  if not prompt.history.is_empty() {
    <h2>"What {resident.short_name} has said"</h2>
    <Entries resident={resident} prompt={prompt}/>
  } else if resident.has_left {
    <p class="empty">"{resident.short_name} didn't answer this question."</p>
  }
}

view Entries(resident: ShownResident, prompt: Prompt) {
  live id = prompt.question.id

  // The rows share these, since a change to any of them is a new revision.
  live decision = calls.deciding_on(prompt.revision)
  live wording = calls.deciding_on(prompt.question.wording)

  fn record_again(answer: ShownAnswer) {
    await Server.answers.record(
      resident.id, @id, @decision.seen, @wording.seen, answer.reply, answer.shares_words,
    )
  }

  action strike_out(entry: ShownEntry) {
    skip if running

    what = if entry is :outcome(outcome, _) { "“{outcome.kind.label}”" } else { "this answer" }
    detail = "This is for a mistake. If {resident.short_name} has had a change of heart, record the new answer instead."
    if await dialog.confirm("Strike out {what}?", detail, "Strike it out", is_destructive: true) {
      match entry {
        :answer(_) => await Server.answers.strike_out(resident.id, @id, @decision.seen)
        :outcome(_, position) =>
          await Server.answers.strike_outcome(resident.id, @id, @decision.seen, position)
      }
    }
  }

  <ul class="list history">
    current_position =
      prompt.history.find_where(it => it.entry is :answer(said) and said.struck_by is none)

    // New entries go on top, so a row is known by its place from the bottom.
    for i, row in prompt.history key prompt.history.size - i {
      // The history has each answer as it was recorded, and `current` says what's shared today.
      current = if i == current_position { prompt.current } else { none }
      stands = struck_by(row.entry) is none
      <li class.struck={not stands}>
        <PastEntry row={row} is_shared_now={current?.shares_words == true}/>
        if current is some(answer) and not resident.has_left {
          <footer class="row">
            if prompt.timing.is_due() {
              <button class="small" on.click={await record_again(answer)}>
                "Asked again, still the same"
              </button>
            }
            <button class="ghost small" on.click={strike_out(row.entry)}>"Strike out"</button>
          </footer>
        } else if row.entry is :outcome(outcome, _) and stands and not resident.has_left {
          <button
            class="ghost small"
            aria-label="Strike out “{outcome.kind.label}”"
            on.click={strike_out(row.entry)}
          >
            "Strike out"
          </button>
        }
      </li>
    }
  </ul>
}

fn struck_by(entry: ShownEntry) -> Text? {
  match entry {
    :answer(answer) => answer.struck_by
    :outcome(outcome, _) => outcome.struck_by
  }
}

view PastEntry(row: HistoryRow, is_shared_now: Bool) {
  (name, moment, could_not_answer) = match row.entry {
    :answer(it) => (it.recorded_by, it.recorded_at, false)
    :outcome(it, _) => (it.recorded_by, it.recorded_at, it.kind is :could_not_answer)
  }

  <div>
    match row.entry {
      :answer(answer) => {
        <b>{answer.reply.label()}</b>
        <div class="screen-only"><OwnWords words={answer.reply.words}/></div>
      }
      :outcome(outcome, _) => <b class="outcome">{outcome.kind.label}</b>
    }
    if row.asked_as is some(wording) { <small class="asked-as">"Asked as: {wording}"</small> }
    <ToldTo name={name} moment={moment} could_not_answer={could_not_answer}>
      if row.entry is :answer(answer)
          and answer.shares_words
          and not answer.reply.words.is_blank() {
        if is_shared_now { " · Words shared with family" } else { " · Words no longer shared" }
      }
      if struck_by(row.entry) is some(striker) { " · Struck out by {striker}" }
    </ToldTo>
  </div>
}
