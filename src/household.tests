// Plays generated histories on the real server, and compares the sheet and each relative's form
// with a plain model that shares no code with them.
import server/scenarios { TestClient }
import ./account { signed_in }
import ./answers { record_answer, strike_answer }
import ./family { related }
import ./guesses { give_guess }
import ./main { play }
import ./people { id_of }
import ./residents { admitted }
import ./sheets
import ./standard_questions

type Who = Int where 0 <= it <= 2
type Asked = Int where 1 <= it <= 4
type Pick = first | second | something_else

type Step =
  | answer(Asked, Pick)
  | strike(Asked)
  | guess(Who, Asked, Pick)
  | guess_all(Who, Pick)
  | set_in_family(Who, Bool)

const names: [Text] = ["ann", "bo", "cy"]

// A question is in `said` once it has been answered, even if every answer has been struck out.
data Model {
  said: Map<Int, List<Pick>> = Map(),
  guessed: Map<(Int, Int), Pick> = Map(),
  is_in_family: [Bool; 3] = [true; 3],
}

fn Model.answer(self, id: Int) -> Pick? { @said.get(id)?.last() }

// In twelfths, which is exact for up to four questions.
fn Model.accuracy(self, who: Int) -> Int {
  var matched = 0, compared = 0
  for id in 1..=4 {
    (some(answer), some(guess)) = (@answer(id), @guessed.get((who, id))) else continue
    if answer is :something_else and guess is :something_else { continue }
    compared += 1
    if answer == guess { matched += 1 }
  }

  if compared == 0 { 0 } else { matched * 12 / compared }
}

// Who is quoted on a line of the sheet, and what they picked.
fn Model.line(self, id: Int) -> List<(Text, Pick)> {
  if @answer(id) is some(answer) { return [("resident", answer)] }
  for accuracy in reverse 0..=12 {
    var level = List<(Text, Pick)>()
    for who, name in names {
      guess = @guessed.get((who, id)) else continue
      if @is_in_family[who] and @accuracy(who) == accuracy { level.push((name, guess)) }
    }

    if not level.is_empty() { return level }
  }

  []
}

type Home { manager: TestClient, edith: Text, relatives: List<TestClient>, model: Model = Model {} }

fn choice_for(id: Int, pick: Pick) -> Text? {
  if pick is :something_else { none } else { standard_questions.all[id - 1].choices[Int(pick)] }
}

fn Home.guess(edit self, who: Int, id: Int, pick: Pick) {
  is_final = @model.guessed.has((who, id)) and @model.said.has(id)
  is_refused = give_guess(@relatives[who], @edith, id, choice_for(id, pick), "Words") fails _
  expect is_refused == (is_final or not @model.is_in_family[who])
  if not is_refused { @model.guessed[(who, id)] = pick }
}

fn Home.set_in_family(edit self, who: Int, is_in: Bool) {
  name = names[who]
  if is_in {
    _ = @manager.send(Server.family.invite(@edith, name, "{name}@example.com", "Niece"))
  } else {
    @manager.send(Server.family.remove(@edith, id_of(@manager, name)))
  }

  @model.is_in_family[who] = is_in
}

fn Home.apply(edit self, step: Step) {
  match step {
    :answer(id, pick) => {
      record_answer(@manager, @edith, id, choice_for(id, pick), "Words")
      @model.said.get_or_insert(id, []).push(pick)
    }
    :strike(id) => {
      expect (strike_answer(@manager, @edith, id) fails _) == (@model.answer(id) is none)
      if edit @model.said.get(id) is some(picks) { _ = picks.pop() }
    }
    :guess(who, id, pick) => @guess(who, id, pick)
    :guess_all(who, pick) => for id in 1..=4 { @guess(who, id, pick) }
    :set_in_family(who, is_in) => @set_in_family(who, is_in)
  }
}

fn Home.check_sheet(self) {
  for line in @manager.send(Server.sheets.sheet(@edith)).lines[..4] {
    shown: List<(Text, Text?)> = match line.entry {
      :own(answer) => [("resident", answer.reply.choice)]
      :guessed(guesses) => guesses.map(it => (it.name, it.reply.choice)).sorted_by(it => it.0[..])
      :unknown => []
    }

    id = line.question.id
    expect shown == @model.line(id).map(((name, pick)) => (name, choice_for(id, pick)))
  }
}

fn Home.check_form(self, who: Int) {
  for line in @relatives[who].send(Server.guesses.form(@edith)).lines[..4] {
    id = line.question.id
    revealed = if @model.guessed.has((who, id)) { @model.answer(id) } else { none }
    expect line.answer == revealed.map(pick => Reply { choice: choice_for(id, pick) })
  }
}

test "the sheet and the forms match a plain model, after any history" (steps: [Step; 16])
    with scenarios {
  set_time_limit(3m)
  play(() => {
    manager = signed_in("admin")
    edith = admitted(manager, "Edith")
    var home = Home { relatives: names.map(name => related(manager, edith, name)), manager, edith }
    for step in steps {
      home.apply(step)
      home.check_sheet()
    }

    for who in 0..3 {
      if home.model.is_in_family[who] { home.check_form(who) }
    }
  })
}
