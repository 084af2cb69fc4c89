// One question on a relative's form, either open for a guess or showing how the guess did.
import calls
import ../../share/replies { Reply, struck_out_notice }
import ../../share/scores
import ../../src/guesses { FormLine }
import ./reply_parts { ChoiceTiles, OwnWords }
import ./score_parts { VerdictIcon }
import ./unsaved

pub view GuessForm(resident_id: Text, name: Str, line: FormLine, takes_focus: Bool, on.done: Int) {
  live id = line.question.id
  live decision = calls.deciding_on(line.guess)

  <form
    id={unsaved.form_id}
    class="card open"
    tabindex="-1"
    autofocus={takes_focus}
    on.submit={
      await Server.guesses.give(resident_id, @id, @decision.seen, form)
      await on.done(@id)
    }
  >
    <ChoiceTiles
      legend={line.question.wording}
      choices={line.question.choices}
      chosen={line.guess}
    />
    <div>
      <label>
        "Anything to add?"
        <input name="words" value={line.guess?.words else ""} autocomplete="off"/>
      </label>
    </div>
    <small class="muted">"If {name} has already answered this, your guess is final."</small>
    <footer>
      if line.guess is not none {
        <button
          type="button"
          class="ghost"
          on.click={
            await Server.guesses.take_back(resident_id, @id, @decision.seen)
            await on.done(@id)
          }
        >
          "Take back"
        </button>
      }
      <button type="button" on.click={on.done(@id)}>
        if line.guess is none { "I don't know" } else { "Cancel" }
      </button>
      <button class="primary">"Save my guess"</button>
    </footer>
  </form>
}

pub view ClosedLine(name: Str, line: FormLine, on.open) {
  live verb = if line.guess is none { "Guess" } else { "Change" }

  <div class="card closed">
    <div class="stack tight">
      <h3>{line.question.wording}</h3>
      if line.guess is some(guess) {
        <p class="guessed">
          <span class="muted">"You guessed "</span>
          <b>{guess.label()}</b>
          if not guess.words.is_blank() { <span class="muted">" · {guess.words}"</span> }
        </p>
        if line.answer is some(answer) {
          <Reveal name={name} answer={answer} guess={guess}/>
        } else if line.is_final {
          <small class="muted">{struck_out_notice(name)}</small>
        } else {
          <small class="muted">"We don't have {name}'s own answer yet."</small>
        }
      }
    </div>
    if not line.is_final {
      <button aria-label="{@verb} {line.question.heading}" on.click={on.open()}>{@verb}</button>
    }
  </div>
}

view Reveal(name: Str, answer: Reply, guess: Reply) {
  live verdict = scores.compare(answer, guess)

  <div class="reveal" class.hit={@verdict is :matched} role="status">
    <p class="row">
      <VerdictIcon verdict={@verdict}/>
      if @verdict is :matched {
        <span>"{name} said the same."</span>
      } else {
        <span>"{name} said " <b>{answer.label()}</b></span>
      }
    </p>
    <OwnWords words={answer.words}/>
  </div>
}
