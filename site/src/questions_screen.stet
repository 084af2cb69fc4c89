// The home's questions. Carers can read them, and a manager can add and retire them.
import icons { Icon }
import widgets/dialog
import ../../share/topics { Topic }
import ../../src/account
import ../../src/questions { ShownQuestion }
import ./layout { Field, Shell }
import ./topic_heading { TopicHeading }

view QuestionsScreen() at "/questions" in Shell {
  live all = await Server.questions.list()
  live me = await Server.account.me()
  live is_manager = @me.role is :manager
  live retired = @all.filter(it => it.is_retired)
  var is_adding = false

  <title>"Questions"</title>
  <header>
    <hgroup>
      <h1>"Questions"</h1>
      <p>"Residents and their relatives get the same {@all.size - @retired.size}."</p>
    </hgroup>
    if @is_manager {
      <button class="primary" on.click={@is_adding = true}>
        <Icon name={icons.plus}/>
        "Add a question"
      </button>
    }
  </header>
  for topic in Topic.all key topic {
    asked = @all.filter(it => it.topic == topic and not it.is_retired)
    if asked.is_empty() { continue }
    <section>
      <TopicHeading topic={topic}/>
      <ul class="list asked">
        for question in asked {
          <QuestionRow question={question} may_change={@is_manager}/>
        }
      </ul>
    </section>
  }
  if not @retired.is_empty() {
    <section>
      <h2>"Retired"</h2>
      <p class="muted">"These are off every form, sheet and score. Their answers are kept."</p>
      <ul class="list retired">
        for question in @retired {
          <QuestionRow question={question} may_change={@is_manager}/>
        }
      </ul>
    </section>
  }
  if @is_adding { <NewQuestion on.close={@is_adding = false}/> }
}

view QuestionRow(question: ShownQuestion, may_change: Bool) {
  live verb = if question.is_retired { "Restore" } else { "Retire" }

  <li>
    <div>
      <span><b>{question.heading}</b> " · {question.wording}"</span>
      <small>{question.choices.join(" · ")}</small>
    </div>
    if may_change {
      <button
        class="ghost small"
        aria-label="{@verb} {question.heading}"
        on.click={await Server.questions.set_retired(question.id, not question.is_retired)}
      >
        {@verb}
      </button>
    }
  </li>
}

view NewQuestion(on.close) {
  <dialog.Dialog aria-label="Add a question" on.close={on.close()}>
    <h2>"Add a question"</h2>
    <form
      on.submit={
        await Server.questions.add(form)
        on.close()
      }
    >
      <label>
        "Part of the day"
        <select name="topic">
          for topic in Topic.all key topic { <option value={topic}>{topic.title}</option> }
        </select>
      </label>
      <Field label="Heading on the sheet" name="heading" placeholder="Newspaper" required/>
      <Field label="What to ask" name="wording" placeholder="Would you like a paper?" required/>
      <div>
        <label>"Choices, one on each line" <textarea name="choices" rows="4" required/></label>
      </div>
      <p class="muted">"Read it over first. It can be retired later, but not reworded."</p>
      <footer>
        <button type="button" on.click={on.close()}>"Cancel"</button>
        <button class="primary">"Add"</button>
      </footer>
    </form>
  </dialog.Dialog>
}
