// The home's questions. Carers can read them, and a manager can add, reword and retire them.
import calls { Seen }
import icons { Icon }
import widgets/dialog
import ../../share/topics { Topic }
import ../../src/account
import ../../src/questions { ShownQuestion }
import ./layout { Field, Shell }
import ./topic_heading { TopicHeading }

view QuestionsScreen() at "/questions" in Shell {
  live all = await Server.questions.list()
  live me = await Server.account.me()
  live is_manager = @me.role is :manager
  live retired = @all.filter(it => it.is_retired)
  var is_adding = false

  // This is the question as it was when its dialog opened, so it doesn't follow other people's
  // saves.
  var rewording: ShownQuestion? = none

  <title>"Questions"</title>
  <header>
    <hgroup>
      <h1>"Questions"</h1>
      <p>"Residents and their relatives get the same {@all.size - @retired.size}."</p>
    </hgroup>
    if @is_manager {
      <button class="primary" on.click={@is_adding = true}>
        <Icon name={icons.plus}/>
        "Add a question"
      </button>
    }
  </header>
  for topic in Topic.all key topic {
    asked = @all.filter(it => it.topic == topic and not it.is_retired)
    if asked.is_empty() { continue }
    <section>
      <TopicHeading topic={topic}/>
      <ul class="list asked">
        for question in asked {
          <QuestionRow
            question={question}
            may_change={@is_manager}
            on.reword={@rewording = question}
          />
        }
      </ul>
    </section>
  }
  if not @retired.is_empty() {
    <section>
      <h2>"Retired"</h2>
      <p class="muted">"These are off every form, sheet and score. Their answers are kept."</p>
      <ul class="list retired">
        for question in @retired {
          <QuestionRow question={question} may_change={@is_manager}/>
        }
      </ul>
    </section>
  }
  if @is_adding { <NewQuestion on.close={@is_adding = false}/> }
  if @rewording is some(question) {
    <Reword question={question} on.close={@rewording = none}/>
  }
}

view QuestionRow(question: ShownQuestion, may_change: Bool, on.reword) {
  fn retire() {
    count = await Server.questions.answer_count(question.id)
    detail =
      "{what_leaves(count)} Every answer is kept, and comes back if you restore the question."
    if await dialog.confirm(
      "Retire “{question.heading}”?",
      detail,
      "Retire it",
      is_destructive: true,
    ) {
      await Server.questions.set_retired(question.id, true)
    }
  }

  <li>
    <div>
      <span><b>{question.heading}</b> " · {question.wording}"</span>
      <small>{question.choices.join(" · ")}</small>
    </div>
    if may_change and question.is_retired {
      <button
        class="ghost small"
        aria-label="Restore {question.heading}"
        on.click={await Server.questions.set_retired(question.id, false)}
      >
        "Restore"
      </button>
    } else if may_change {
      <footer class="row">
        <button class="ghost small" aria-label="Reword {question.heading}" on.click={on.reword()}>
          "Reword"
        </button>
        <button
          class="ghost small"
          aria-label="Retire {question.heading}"
          on.click={await retire()}
        >
          "Retire"
        </button>
      </footer>
    }
  </li>
}

fn what_leaves(answer_count: Int) -> Text {
  match answer_count {
    0 => "No resident's answer will leave their sheet."
    1 => "1 resident's answer will leave their sheet."
    else => "{answer_count} residents' answers will leave their sheets."
  }
}

view NewQuestion(on.close) {
  <dialog.Dialog aria-label="Add a question" on.close={on.close()}>
    <h2>"Add a question"</h2>
    <form
      on.submit={
        await Server.questions.add(form)
        on.close()
      }
    >
      <label>
        "Part of the day"
        <select name="topic">
          for topic in Topic.all key topic { <option value={topic}>{topic.title}</option> }
        </select>
      </label>
      <Field label="Heading on the sheet" name="heading" placeholder="Newspaper" required/>
      <Field label="What to ask" name="wording" placeholder="Would you like a paper?" required/>
      <div>
        <label>"Choices, one on each line" <textarea name="choices" rows="4" required/></label>
      </div>
      <p class="muted">
        "Read it over first. It can be reworded later, but its choices can't be changed."
      </p>
      <footer>
        <button type="button" on.click={on.close()}>"Cancel"</button>
        <button class="primary">"Add"</button>
      </footer>
    </form>
  </dialog.Dialog>
}

view Reword(question: ShownQuestion, on.close) {
  <dialog.Dialog aria-label="Reword a question" on.close={on.close()}>
    <h2>"Reword a question"</h2>
    <form
      key={question.id}
      on.submit={
        // allow(unchecked-edit): No refresh changes `question`, so every late save is refused.
        await Server.questions.reword(question.id, Seen.of(question.times_reworded), form)
        on.close()
      }
    >
      <p>
        "This is only for asking the same thing more clearly, since every answer and guess stays. To ask something else, retire this question and add another."
      </p>
      <Field label="Heading on the sheet" name="heading" value={question.heading} required/>
      <Field label="What to ask" name="wording" value={question.wording} required/>
      <p class="muted">"Its choices stay: {question.choices.join(" · ")}"</p>
      <footer>
        <button type="button" on.click={on.close()}>"Cancel"</button>
        <button class="primary">"Save"</button>
      </footer>
    </form>
  </dialog.Dialog>
}
