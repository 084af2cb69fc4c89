// How a line's preference is drawn. A guess differs from an own answer in its words and its outline
// as well as its color, so that it can't be mistaken on a black and white printout.
import icons { Icon }
import locale
import unicode
import ../../share/replies { Reply }
import ../../src/answers { ShownAnswer, ShownOutcome }
import ../../src/borrowing { RelativeGuess }
import ../../src/sheets { Tally }
import ./printing { AnswerWords }

// With a listed choice the words are only a note, but with "Something else" they're the guess.
fn agree(one: Reply, other: Reply) -> Bool {
  one.choice == other.choice
    and (one.choice is not none or unicode.name_key(one.words) == unicode.name_key(other.words))
}

// Groups the guesses that agree.
pub fn opinions(guesses: [RelativeGuess]) -> List<List<RelativeGuess>> {
  var groups = List<List<RelativeGuess>>()
  for guess in guesses {
    match groups.find_where(group => agree(group[0].reply, guess.reply)) {
      some(position) => groups[position].push(guess)
      none => groups.push([guess])
    }
  }

  groups
}

// `children` go beside the badge.
pub view OwnAnswer(answer: ShownAnswer, prints_private: Bool, children: view()) {
  <div class="own">
    <p class="row">
      <b>{answer.reply.label()}</b>
      <span class="badge primary"><Icon name={icons.quote}/>"Own answer"</span>
      children()
    </p>
    <AnswerWords answer={answer} prints_private={prints_private}/>
    <ToldTo name={answer.recorded_by} moment={answer.recorded_at}/>
  </div>
}

pub view Declined(outcome: ShownOutcome) {
  <div class="declined">
    <b class="outcome">{outcome.kind.label}</b>
    <ToldTo name={outcome.recorded_by} moment={outcome.recorded_at}/>
  </div>
}

// Who recorded an entry, and when. A resident who couldn't answer told them nothing.
pub view ToldTo(name: Str, moment: Moment, could_not_answer: Bool = false, children: view()) {
  <small class="muted told">
    verb = if could_not_answer { "Asked by" } else { "Told to" }
    "{verb} {name} on {locale.moment_date(moment)}"
    children()
  </small>
}

pub view OutcomeNote(note: ShownOutcome?) {
  if note is some(outcome) {
    <p class="outcome-note">"{outcome.kind.label} on {locale.moment_date(outcome.recorded_at)}"</p>
  }
}

pub view Guesses(guesses: [RelativeGuess]) {
  live groups = opinions(guesses)

  if @groups.size > 1 {
    <p class="disagree"><Icon name={icons.scale}/>"Equally accurate relatives disagree"</p>
  }
  <div class="opinions">
    for i, group in @groups key i {
      <div class="guess">
        <p class="row">
          <b>{group[0].reply.label()}</b> <span class="badge warning">"Guess"</span>
        </p>
        for guess in group { <GuessSource guess={guess}/> }
      </div>
    }
  </div>
}

view GuessSource(guess: RelativeGuess) {
  <small class="source">
    "{guess.name} ({guess.relationship}), {guess.score.summary()}"
    if guess.score.is_early() { ", early days" }
  </small>
  if not guess.reply.words.is_blank() {
    <p class="note">"{guess.name} adds: {guess.reply.words}"</p>
  }
}

// One segment for each line of a sheet.
pub view TallyBar(tally: Tally) {
  <div class="tally" aria-hidden="true">
    for _ in 0..tally.own { <span class="is-own"></span> }
    for _ in 0..tally.declined { <span class="is-declined"></span> }
    for _ in 0..tally.guessed { <span class="is-guess"></span> }
    for _ in 0..tally.unknown { <span></span> }
  </div>
}
