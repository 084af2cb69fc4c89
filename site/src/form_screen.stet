// A relative's form. One question is open at a time, and each guess is sent by itself.
import ../../share/scores
import ../../share/scores { Pair }
import ../../share/topics { Topic }
import ../../src/guesses { FormLine }
import ./form_lines { ClosedLine, GuessForm }
import ./layout { Shell }
import ./score_parts { ScorePips }
import ./topic_heading { TopicHeading }
import ./unsaved

fn first_to_guess(lines: [FormLine]) -> Int? {
  lines.first_where(it => it.guess is none)?.question.id
}

fn next_to_guess(lines: [FormLine], id: Int) -> Int? {
  position = try lines.find_where(line => line.question.id == id)
  first_to_guess(lines[position + 1..])
}

view FormScreen(id: Text) at "/forms/{id}" in Shell {
  live mine = await Server.guesses.form(id)
  var open_id = first_to_guess(@mine.lines)

  // The first question doesn't take the focus, which on a phone would scroll past the introduction.
  var has_moved = false

  fn open(question_id: Int?) { (@open_id, @has_moved) = (question_id, true) }

  <title>"{@mine.short_name}'s form"</title>
  <header>
    <hgroup>
      <h1>"What would {@mine.short_name} say?"</h1>
      <p>"Answer as you think {@mine.short_name} would, and skip whatever you don't know."</p>
    </hgroup>
  </header>
  <div class="guessing">
    <aside class="card stack">
      <Progress lines={@mine.lines}/>
      <p class="muted">
        "If {@mine.short_name} has told us, you'll see the answer after you guess. If not, your guess may help us get it right. Staff see your guesses, and other relatives don't."
      </p>
    </aside>
    <div class="stack roomy">
      for topic in Topic.all key topic {
        lines = @mine.lines.filter(line => line.question.topic == topic)
        if lines.is_empty() { continue }
        <section class="stack">
          <TopicHeading topic={topic}/>
          for line in lines key line.question.id {
            if line.question.id == @open_id and not line.is_final {
              <GuessForm
                resident_id={id}
                name={@mine.short_name}
                line={line}
                takes_focus={@has_moved}
                on.done={open(next_to_guess(@mine.lines, value))}
              />
            } else {
              <ClosedLine
                name={@mine.short_name}
                line={line}
                on.open={if await unsaved.may_leave() { open(line.question.id) }}
              />
            }
          }
        </section>
      }
    </div>
  </div>
}

pub view Progress(lines: [FormLine]) {
  live guessed = lines.count(line => line.guess is not none)
  live score = scores.score(lines.map(line => Pair { answer: line.answer, guess: line.guess }))

  <div class="figure">
    <p><b>"{@guessed} of {lines.size}"</b> " guessed"</p>
    <progress aria-label="Questions guessed" value={@guessed} max={lines.size}></progress>
  </div>
  if @score.compared() > 0 {
    <div class="figure">
      <p><b>"{@score.matched} of {@score.compared()}"</b> " matched their own answers"</p>
      <ScorePips score={@score}/>
    </div>
  }
}
