// Asks a resident one question at a time, in type that's large enough to share a tablet.
import calls
import form_state
import icons { Icon }
import router
import widgets/dialog
import widgets/toasts
import ../../share/outcomes { OutcomeKind }
import ../../src/answers { Prompt }
import ../../src/residents { ShownResident }
import ./answer_history { AnswerHistory }
import ./reply_parts { ChoiceTiles }
import ./resident_layout { ResidentLayout }
import ./unsaved

fn needs_asking(prompt: Prompt) -> Bool { prompt.timing.is_due() }

// The next question after this one that needs asking.
fn next_after(prompts: [Prompt], id: Int) -> Int? {
  position = try prompts.find_where(prompt => prompt.question.id == id)
  prompts[position + 1..].first_where(needs_asking)?.question.id
}

view InterviewScreen(id: Text, question: Int? = none) at "/residents/{id}/ask" in ResidentLayout {
  live resident = await Server.residents.one(id)
  live prompts = await Server.answers.interview(id)

  // This is chosen once, so that a colleague's save can't swap the question mid-sentence.
  var opening = (@prompts.first_where(needs_asking) else @prompts.first())?.question.id
  live open_id = question else @opening

  fn go_on(from_id: Int) {
    match next_after(@prompts, from_id) {
      some(next) => router.push("/residents/{id}/ask?question={next}")
      none => router.push("/residents/{id}")
    }
  }

  <div class="interview">
    <div class="stack">
      if @prompts.first_where(it => it.question.id == @open_id) is some(prompt) {
        if not @resident.has_left {
          <AnswerForm
            key={prompt.question.id}
            resident={@resident}
            prompt={prompt}
            takes_focus={question is not none}
            on.next={go_on(value)}
          />
        }
        <AnswerHistory key={prompt.question.id} resident={@resident} prompt={prompt}/>
      } else {
        <p class="empty">"That question isn't being asked. Pick another from the list."</p>
      }
    </div>
    <QuestionIndex resident_id={id} prompts={@prompts} open_id={@open_id}/>
  </div>
}

// An outcome takes no choice or words.
fn may_discard_for(kind: OutcomeKind) -> Bool {
  not form_state.is_dirty(unsaved.form_id)
    or await dialog.confirm(
      "Record “{kind.label}” instead?",
      "What you've picked or typed won't be saved.",
      accept: "Discard it",
      decline: "Go back to it",
      is_destructive: true,
    )
}

view AnswerForm(resident: ShownResident, prompt: Prompt, takes_focus: Bool, on.next: Int) {
  live question = prompt.question
  live decision = calls.deciding_on(prompt.revision)
  live wording = calls.deciding_on(prompt.question.wording)

  <form
    id={unsaved.form_id}
    class="card asking"
    tabindex="-1"
    autofocus={takes_focus}
    on.submit={
      await Server.answers.record(resident.id, @question.id, @decision.seen, @wording.seen, form)
      form.reset()
      toasts.show("{@question.heading} is on {resident.short_name}'s sheet.", kind: :success)
      await on.next(@question.id)
    }
  >
    <p class="eyebrow">"{@question.topic.title} · {@question.heading}"</p>
    <ChoiceTiles legend={@question.wording} choices={@question.choices}/>
    <div>
      <label>
        "In {resident.short_name}'s own words"
        <textarea name="words" rows="2" placeholder="Write down just what was said"/>
      </label>
    </div>
    <label>
      <input type="checkbox" name="shares_words"/>
      "{resident.short_name} is happy for family to read these words"
    </label>
    <small class="muted">
      "Family read them after guessing this question. Leave this off if they give away another answer."
    </small>
    <footer>
      <button type="button" on.click={on.next(@question.id)}>"Skip for now"</button>
      <button class="primary">"Save and go on"</button>
    </footer>
    <div class="row outcome-buttons" role="group" aria-label="If there's no answer">
      <span class="muted">"No answer?"</span>
      for kind in OutcomeKind.all key kind {
        <button
          type="button"
          on.click={
            if await may_discard_for(kind) {
              await Server.answers.record_outcome(
                resident.id, @question.id, @decision.seen, @wording.seen, kind,
              )
              form.reset()
              toasts.show("“{kind.label}” is recorded for {@question.heading}.")
              await on.next(@question.id)
            }
          }
        >
          {kind.label}
        </button>
      }
    </div>
  </form>
}

fn progress(prompt: Prompt) -> Text {
  var parts = List<Text>()
  if prompt.timing is :ask_again {
    parts.push("ask again")
  } else if prompt.current is not none {
    parts.push("answered")
  }

  if prompt.last_outcome is some(kind) { parts.push(kind.label.lower_ascii()) }
  if parts.is_empty() { "not answered" } else { parts.join(", ") }
}

view QuestionIndex(resident_id: Str, prompts: [Prompt], open_id: Int?) {
  live answered = prompts.count(prompt => prompt.current is not none)

  <nav class="index" aria-label="Questions to ask">
    <p class="muted">"{@answered} of {prompts.size} answered"</p>
    for prompt in prompts key prompt.question.id {
      <a
        href="/residents/{resident_id}/ask?question={prompt.question.id}"
        aria-label="{prompt.question.heading}, {progress(prompt)}"
        aria-current={if prompt.question.id == open_id { "step" }}
      >
        match prompt.timing {
          :nothing_stands => <Icon name={icons.circle_dashed} class="muted"/>
          :ask_again => <Icon name={icons.history} class="warning"/>
          :waiting if prompt.current is not none => <Icon
            name={icons.circle_check}
            class="primary"
          />
          :waiting if prompt.last_outcome is some(:rather_not_say) => <Icon
            name={icons.circle_slash}
          />
          :waiting => <Icon name={icons.circle_ellipsis}/>
        }
        <span>
          {prompt.question.heading}
          if prompt.last_outcome is some(kind) { <small class="outcome muted">{kind.label}</small> }
        </span>
      </a>
    }
  </nav>
}
