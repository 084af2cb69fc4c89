// A slow, plain model of a home, written from NOTES.md. It shares no code with the server, and
// household.tests compares the two. Residents and relatives go by their names.
import ../share/replies { Reply }

pub const residents: [Text] = ["Edith", "Walter"]
pub const relatives: [Text] = ["ann", "bo", "cy"]
pub const question_count = 4

pub data Said { reply: Reply, shares_words: Bool }

pub type Ending = answered | could_not_answer | rather_not_say

pub data Entry { ending: Ending, day: Int, stands: Bool = true }

// `said` has the answers that haven't been struck out.
pub data Model {
  said: Map<(Text, Int), List<Said>> = Map(),
  guessed: Map<(Text, Text, Int), Reply> = Map(),
  final: Set<(Text, Text, Int)> = Set(),
  wordings: Map<Int, Text> = Map(),

  // Every entry, including those that have been struck out, and the wording when each was recorded.
  entries: Map<(Text, Int), List<Entry>> = Map(),
  asked_as: Map<(Text, Int), List<Text>> = Map(),
  family: Set<(Text, Text)> = Set(),
  retired: Set<Int> = Set(),
  left: Set<Text> = Set(),
  today: Int = 0,
}

// One person who is quoted on a line of a sheet. The resident has no score.
pub data Quote { name: Text, reply: Reply, score: (Int, Int)? }

pub fn Model.asked(self) -> List<Int> {
  List.filled_by(question_count, i => i + 1).filter(id => not @retired.has(id))
}

pub fn Model.family_of(self, resident: Text) -> List<Text> {
  relatives.filter(name => @family.has((resident, name)))
}

pub fn Model.has_form(self, resident: Text, relative: Text) -> Bool {
  @family.has((resident, relative)) and not @left.has(resident)
}

// Keeping an answer private is for good, and covers all that was said before it.
pub fn Model.record(edit self, resident: Text, id: Int, said: Said) {
  edit history = @said.get_or_insert((resident, id), [])
  if not said.shares_words {
    for edit earlier in history { earlier.shares_words = false }
  }

  history.push(said)
  @note_entry(resident, id, :answered)
}

pub fn Model.strike_answer(edit self, resident: Text, id: Int) {
  _ = @said[(resident, id)].pop()
  edit entries = @entries[(resident, id)]
  position = entries.find_last_where(it => it.stands and it.ending is :answered) else never
  entries[position].stands = false
}

pub fn Model.note_entry(edit self, resident: Text, id: Int, ending: Ending) {
  @entries.get_or_insert((resident, id), []).push(Entry { ending, day: @today })
  @asked_as.get_or_insert((resident, id), []).push(@wordings[id])
}

// What each entry of a history says it was asked as, newest first.
pub fn Model.earlier_wordings(self, resident: Text, id: Int) -> List<Text?> {
  wordings = @asked_as.get((resident, id)) else return []
  wordings.reversed().map(it => if it == @wordings[id] { none } else { some(it) })
}

pub fn Model.answer(self, resident: Text, id: Int) -> Said? { @said.get((resident, id))?.last() }

pub fn Model.guess(self, resident: Text, relative: Text, id: Int) -> Reply? {
  @guessed.get((resident, relative, id))
}

// A guess becomes final once it and an answer are there at the same time, so call this after every
// step. Nothing takes a guess out of `final`.
pub fn Model.note_final_guesses(edit self) {
  for key in @guessed.keys() {
    if @answer(key.0, key.2) is not none { @final.add(key) }
  }
}

pub fn Model.is_final(self, resident: Text, relative: Text, id: Int) -> Bool {
  @final.has((resident, relative, id))
}

pub fn Model.revealed(self, resident: Text, relative: Text, id: Int) -> Reply? {
  _ = try @guess(resident, relative, id)
  said = try @answer(resident, id)
  Reply { choice: said.reply.choice, words: if said.shares_words { said.reply.words } else { "" } }
}

// The questions that a reminder lists. There are none if it's refused.
pub fn Model.reminder(self, resident: Text, relative: Text) -> List<Int> {
  if not @has_form(resident, relative) { return [] }
  @asked().filter(id => @guess(resident, relative, id) is none)
}

// How many guesses matched, and how many were compared.
pub fn Model.score(self, resident: Text, relative: Text) -> (Int, Int) {
  var matched = 0, compared = 0
  for id in @asked() {
    said = @answer(resident, id) else continue
    guess = @guess(resident, relative, id) else continue
    if said.reply.choice is none and guess.choice is none { continue }
    compared += 1
    if said.reply.choice == guess.choice { matched += 1 }
  }

  (matched, compared)
}

// In twelfths, which is exact for up to four questions.
pub fn Model.accuracy(self, resident: Text, relative: Text) -> Int {
  (matched, compared) = @score(resident, relative)
  if compared == 0 { 0 } else { matched * 12 / compared }
}

fn Model.most_accurate(self, resident: Text, names: [Text]) -> List<Text> {
  best = names.map(name => @accuracy(resident, name)).max()
  names.filter(name => @accuracy(resident, name) == best)
}

pub fn Model.closest(self, resident: Text) -> List<Text> {
  @most_accurate(resident, @family_of(resident)).filter(name => @accuracy(resident, name) > 0)
}

pub fn Model.history(self, resident: Text, id: Int) -> List<Entry> {
  @entries.get((resident, id)) else []
}

fn Model.standing(self, resident: Text, id: Int) -> List<Entry> {
  @history(resident, id).filter(it => it.stands)
}

// The "Would rather not say" that the line gives, if it does.
pub fn Model.declined(self, resident: Text, id: Int) -> Entry? {
  if @answer(resident, id) is not none { return none }
  @standing(resident, id).last_where(it => it.ending is :rather_not_say)
}

pub fn Model.note(self, resident: Text, id: Int) -> Entry? {
  latest = try @standing(resident, id).last()
  if latest.ending is :answered or @declined(resident, id) == latest { none } else { latest }
}

pub fn Model.is_due(self, resident: Text, id: Int) -> Bool {
  var in_a_row = 0
  for it in @standing(resident, id) {
    in_a_row = if it.ending is :could_not_answer { in_a_row + 1 } else { 0 }
    wait = if in_a_row is 1 | 2 { 14 } else { 90 }
    if @today < it.day + wait { return false }
  }

  true
}

pub fn Model.is_ask_again(self, resident: Text, id: Int) -> Bool {
  @is_due(resident, id) and not @standing(resident, id).is_empty()
}

pub fn Model.last_asked(self, resident: Text) -> Int? {
  @asked().flat_map(id => @standing(resident, id)).map(it => it.day).max()
}

pub fn Model.line(self, resident: Text, id: Int) -> List<Quote> {
  if @answer(resident, id) is some(said) {
    return [Quote { name: "the resident", reply: said.reply, score: none }]
  }

  if @declined(resident, id) is not none { return [] }
  guessers = @family_of(resident).filter(name => @guess(resident, name, id) is not none)
  @most_accurate(resident, guessers).map(name => Quote {
    name,
    reply: @guess(resident, name, id) else never,
    score: @score(resident, name),
  })
}

// How many lines are the resident's own, declined, guessed, unknown and to ask again.
pub fn Model.tally(self, resident: Text) -> List<Int> {
  own = @asked().count(id => @answer(resident, id) is not none)
  declined = @asked().count(id => @declined(resident, id) is not none)
  quoted = @asked().count(id => not @line(resident, id).is_empty())
  again = @asked().count(id => @is_ask_again(resident, id))
  [own, declined, quoted - own, @asked().size - quoted - declined, again]
}
