// What a resident has said before in answer to one question.
import calls
import locale
import widgets/dialog
import ../../src/answers { Prompt, ShownAnswer }
import ../../src/residents { ShownResident }
import ./reply_parts { OwnWords }

pub view AnswerHistory(resident: ShownResident, prompt: Prompt) {
  if not prompt.history.is_empty() {
    <h2>"What {resident.short_name} has said"</h2>
    <ul class="list history">
      current_position = prompt.history.find_where(it => it.answer.struck_by is none)
      for i, entry in prompt.history key i {
        // The history has each entry as it was recorded, and `current` says what's shared today.
        current = if i == current_position { prompt.current } else { none }
        <li class.struck={entry.answer.struck_by is not none}>
          <PastAnswer
            answer={entry.answer}
            asked_as={entry.asked_as}
            is_shared_now={current?.shares_words == true}
          />
          if current is some(standing) and not resident.has_left {
            <CurrentButtons resident={resident} prompt={prompt} answer={standing}/>
          }
        </li>
      }
    </ul>
  } else if resident.has_left {
    <p class="empty">"{resident.short_name} didn't answer this question."</p>
  }
}

view PastAnswer(answer: ShownAnswer, asked_as: Text?, is_shared_now: Bool) {
  <div>
    <b>{answer.reply.label()}</b>
    <OwnWords words={answer.reply.words}/>
    if asked_as is some(wording) { <small class="asked-as">"Asked as: {wording}"</small> }
    <small>
      "Told to {answer.recorded_by} on {locale.moment_date(answer.recorded_at)}"
      if answer.shares_words and not answer.reply.words.is_blank() {
        if is_shared_now { " · Words shared with family" } else { " · Words no longer shared" }
      }
      if answer.struck_by is some(name) { " · Struck out by {name}" }
    </small>
  </div>
}

view CurrentButtons(resident: ShownResident, prompt: Prompt, answer: ShownAnswer) {
  live id = prompt.question.id
  live decision = calls.deciding_on(prompt.revision)
  live wording = calls.deciding_on(prompt.question.wording)

  if answer.is_due {
    <button
      class="small"
      on.click={
        await Server.answers.record(
          resident.id, @id, @decision.seen, @wording.seen, answer.reply, answer.shares_words,
        )
      }
    >
      "Asked again, still the same"
    </button>
  }
  <button
    class="ghost small"
    on.click={
      detail = "This is for a mistake. If {resident.short_name} has had a change of heart, record the new answer instead."
      if await dialog.confirm(
        "Strike out this answer?",
        detail,
        "Strike it out",
        is_destructive: true,
      ) {
        await Server.answers.strike_out(resident.id, @id, @decision.seen)
      }
    }
  >
    "Strike out"
  </button>
}
