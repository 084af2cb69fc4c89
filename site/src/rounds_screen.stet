// Everyone's preference on one question, with the residents grouped by what they'd like.
import locale
import router
import ../../share/outcomes { OutcomeKind }
import ../../share/topics { Topic }
import ../../src/borrowing { Preference }
import ../../src/rounds { Round, Stop }
import ./layout { Shell }
import ./preference_parts { Guesses, opinions, OutcomeNote, ToldTo }
import ./printing { AnswerWords, CopyDate, PrintControls, StaffOnly }

// `choice(none)` is "Something else".
type Group = choice(Text?) | declined | disputed | unknown

fn group_of(preference: Preference) -> Group {
  match preference {
    :own(answer) => :choice(answer.reply.choice)
    :declined(_) => :declined
    :guessed(guesses) if opinions(guesses).size == 1 => :choice(guesses[0].reply.choice)
    :guessed(_) => :disputed
    :unknown => :unknown
  }
}

fn Group.title(self) -> Text {
  match self {
    :choice(choice) => choice else "Something else"
    :declined => OutcomeKind.rather_not_say.label
    :disputed => "Ask first"
    :unknown => "Not known yet"
  }
}

view RoundsScreen(question: Int? = none) at "/rounds" in Shell {
  live found = await Server.rounds.round(question)
  var prints_private = false

  // The screen stays when another round is opened, so its vars don't start over.
  task empty_the_box {
    restart on question, @found?.question.id

    @prints_private = false
  }

  <title>"Rounds"</title>
  if @found is some(round) {
    <StaffOnly/>
    <header>
      <hgroup>
        <h1>"{round.question.heading}, for everyone"</h1>
        <p>{round.question.wording} <CopyDate/></p>
      </hgroup>
      <div class="row screen-only picker">
        <QuestionPicker round={round}/>
        <PrintControls prints_private={edit @prints_private}/>
      </div>
    </header>
    <Groups round={round} prints_private={@prints_private}/>
  } else {
    <p class="empty">"The home isn't asking any questions at the moment."</p>
  }
}

view QuestionPicker(round: Round) {
  <select
    aria-label="Question"
    value={round.question.id}
    on.change={router.push("/rounds?question={value}")}
  >
    for topic in Topic.all key topic {
      <optgroup label={topic.title}>
        for question in round.asked if question.topic == topic {
          <option value={question.id}>{question.heading}</option>
        }
      </optgroup>
    }
  </select>
}

fn by_name(take stops: List<Stop>) -> List<Stop> {
  locale.sort_by(edit stops, stop => stop.name)
  stops
}

view Groups(round: Round, prints_private: Bool) {
  live groups = round.question.choices.map(it => Group.choice(it))
    + [Group.choice(none), :declined, :disputed, :unknown]

  if round.stops.is_empty() {
    <p class="empty">"Once residents are added, they'll be listed here."</p>
  }
  <div class="cards round">
    for i, group in @groups key i {
      stops = by_name(round.stops.filter(stop => group_of(stop.preference) == group))
      if stops.is_empty() { continue }
      <section class="card stack">
        <h2>"{group.title()} " <span class="muted">"({stops.size})"</span></h2>
        <ul class="list">
          for stop in stops { <StopRow stop={stop} prints_private={prints_private}/> }
        </ul>
      </section>
    }
  </div>
}

view StopRow(stop: Stop, prints_private: Bool) {
  <li>
    <div>
      <span class="row">
        <a href="/residents/{stop.resident_id}">{stop.name}</a>
        if not stop.room.is_blank() { <span class="muted end">"Room {stop.room}"</span> }
      </span>
      match stop.preference {
        :own(answer) => <AnswerWords answer={answer} prints_private={prints_private}/>
        :declined(outcome) => <ToldTo name={outcome.recorded_by} moment={outcome.recorded_at}/>
        :guessed(guesses) => <Guesses guesses={guesses}/>
        :unknown => {}
      }
      <OutcomeNote note={stop.note}/>
    </div>
  </li>
}
