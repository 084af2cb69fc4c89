// A resident's preference sheet, to read or to print.
import ../../share/topics { Topic }
import ../../src/residents { ShownResident }
import ../../src/sheets { SheetLine, Tally }
import ./preference_parts { Declined, Guesses, OutcomeNote, OwnAnswer, TallyBar }
import ./printing { CopyDate, PrintControls }
import ./resident_layout { ResidentLayout }
import ./topic_heading { TopicHeading }

view SheetScreen(id: Text) at "/residents/{id}" in ResidentLayout {
  live resident = await Server.residents.one(id)
  live sheet = await Server.sheets.sheet(id)
  var prints_private = false

  <Summary name={@resident.short_name} tally={@sheet.tally} prints_private={edit @prints_private}/>
  for topic in Topic.all key topic {
    lines = @sheet.lines.filter(line => line.question.topic == topic)
    if lines.is_empty() { continue }
    <section class="sheet">
      <TopicHeading topic={topic}/>
      <dl>
        for line in lines key line.question.id {
          <Line resident={@resident} line={line} prints_private={@prints_private}/>
        }
      </dl>
    </section>
  }
}

view Summary(name: Str, tally: Tally, edit prints_private: Bool) {
  <div class="summary">
    <div class="stack tight">
      <p class="row legend">
        <span class="is-own">"{tally.own} in {name}'s own words"</span>
        if tally.declined > 0 {
          <span class="is-declined">"{tally.declined} would rather not say"</span>
        }
        <span class="is-guess">"{tally.guessed} guessed by family"</span>
        <span>"{tally.unknown} not known"</span>
      </p>
      <TallyBar tally={tally}/>
      <small class="muted">
        "A guess comes from the closest-matching relative who has made one. Check it with {name} whenever you can."
        <CopyDate/>
      </small>
    </div>
    <PrintControls prints_private={edit @prints_private}/>
  </div>
}

view Line(resident: ShownResident, line: SheetLine, prints_private: Bool) {
  <div class="line" id="line-{line.question.id}">
    <dt>{line.question.heading}</dt>
    <dd><LineBody line={line} prints_private={prints_private}/></dd>
    <dd class="screen-only">
      <a
        href="/residents/{resident.id}/ask?question={line.question.id}"
        aria-label="Open {line.question.heading}"
      >
        if resident.has_left {
          "History"
        } else if line.preference is :own(_) {
          "Update"
        } else {
          "Ask"
        }
      </a>
    </dd>
  </div>
}

// "Ask again" goes beside an own answer's badge, and at the foot of any other line.
view LineBody(line: SheetLine, prints_private: Bool) {
  match line.preference {
    :own(answer) => {
      <OwnAnswer answer={answer} prints_private={prints_private}><AskAgain line={line}/></OwnAnswer>
      <OutcomeNote note={line.note}/>
    }
    :declined(outcome) => <Unanswered line={line}><Declined outcome={outcome}/></Unanswered>
    :guessed(guesses) => <Unanswered line={line}><Guesses guesses={guesses}/></Unanswered>
    :unknown => <Unanswered line={line}><p class="muted">"Not known yet"</p></Unanswered>
  }
}

view Unanswered(line: SheetLine, children: view()) {
  children()
  <OutcomeNote note={line.note}/>
  <AskAgain line={line}/>
}

view AskAgain(line: SheetLine) {
  if line.should_ask_again { <span class="badge">"Ask again"</span> }
}
