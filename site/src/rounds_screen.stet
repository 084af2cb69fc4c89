// Everyone's preference on one question, with the residents grouped by what they'd like.
import icons { Icon }
import locale
import router
import ../../share/topics { Topic }
import ../../src/borrowing { Entry }
import ../../src/rounds { Round, Stop }
import ./entry_parts { GuessedEntry, opinions }
import ./layout { Shell }
import ./reply_parts { OwnWords }

// `choice(none)` is "Something else".
type Group = choice(Text?) | disputed | unknown

fn group_of(entry: Entry) -> Group {
  match entry {
    :own(answer) => :choice(answer.reply.choice)
    :guessed(guesses) if opinions(guesses).size == 1 => :choice(guesses[0].reply.choice)
    :guessed(_) => :disputed
    :unknown => :unknown
  }
}

fn Group.title(self) -> Text {
  match self {
    :choice(choice) => choice else "Something else"
    :disputed => "Ask first"
    :unknown => "Not known yet"
  }
}

view RoundsScreen(question: Int? = none) at "/rounds" in Shell {
  live found = await Server.rounds.round(question)

  <title>"Rounds"</title>
  if @found is some(round) {
    <header>
      <hgroup>
        <h1>"{round.question.heading}, for everyone"</h1>
        <p>{round.question.wording}</p>
      </hgroup>
      <div class="row screen-only">
        <QuestionPicker round={round}/>
        <button on.click={Window.print()}><Icon name={icons.printer}/>"Print"</button>
      </div>
    </header>
    <Groups round={round}/>
  } else {
    <p class="empty">"The home isn't asking any questions at the moment."</p>
  }
}

view QuestionPicker(round: Round) {
  <select
    aria-label="Question"
    value={round.question.id}
    on.change={router.push("/rounds?question={value}")}
  >
    for topic in Topic.all key topic {
      <optgroup label={topic.title}>
        for question in round.asked if question.topic == topic {
          <option value={question.id}>{question.heading}</option>
        }
      </optgroup>
    }
  </select>
}

fn by_name(take stops: List<Stop>) -> List<Stop> {
  locale.sort_by(edit stops, stop => stop.name)
  stops
}

view Groups(round: Round) {
  live groups =
    round.question.choices.map(it => Group.choice(it)) + [Group.choice(none), :disputed, :unknown]

  if round.stops.is_empty() {
    <p class="empty">"Once residents are added, they'll be listed here."</p>
  }
  <div class="cards round">
    for i, group in @groups key i {
      stops = by_name(round.stops.filter(stop => group_of(stop.entry) == group))
      if stops.is_empty() { continue }
      <section class="card stack">
        <h2>"{group.title()} " <span class="muted">"({stops.size})"</span></h2>
        <ul class="list">
          for stop in stops { <StopRow stop={stop}/> }
        </ul>
      </section>
    }
  </div>
}

view StopRow(stop: Stop) {
  <li>
    <div>
      <span class="row">
        <a href="/residents/{stop.resident_id}">{stop.name}</a>
        if not stop.room.is_blank() { <span class="muted end">"Room {stop.room}"</span> }
      </span>
      match stop.entry {
        :own(answer) => <OwnWords words={answer.reply.words}/>
        :guessed(guesses) => <GuessedEntry guesses={guesses}/>
        :unknown => {}
      }
    </div>
  </li>
}
