// Plays generated histories on the real server. After each step, it compares everything that staff
// and relatives are sent about answers and guesses with the model in plain_home.tests.
import calls { Seen }
import server/scenarios { TestClient, checkpoint, wait }
import ../share/outcomes { OutcomeKind }
import ./family
import ./guesses
import ./helpers { admitted, id_of, only_email, related, reword_question, signed_in }
import ./main { play }
import ./plain_home
import ./plain_home { Ending, Entry, Model, question_count, Quote, Said }
import ./reminders
import ./residents
import ./rounds
import ./sheets { Tally }
import ./standard_questions
import ./standings
import ./state { Wording }
import ./to_ask

type Whose = edith | walter
type Who = ann | bo | cy
type Asked = Int where 1 <= it <= question_count
type Pick = first | second | something_else

// These add up to either side of each wait.
table Pause          | days: Int {
  day                | 1
  nearly_a_fortnight | 13
  fortnight          | 14
  rest_of_a_quarter  | 76
}

type Step =
  | answer(Whose, Asked, Pick, shares_words: Bool)
  | strike(Whose, Asked)
  | outcome(Whose, Asked, OutcomeKind)
  | strike_outcome(Whose, Asked, is_oldest: Bool)
  | pause(Pause)
  | guess(Whose, Who, Asked, Pick)
  | take_back(Whose, Who, Asked)
  | remind(Whose, Who)
  | toggle_in_family(Whose, Who)
  | reword(Asked, is_standard: Bool)
  | toggle_retired(Asked)
  | toggle_left(Whose)

// What a resident and each relative have said before the steps begin, by question. Steps alone
// would seldom give several relatives a score.
data Opening { answers: [Pick?; 4], guesses: [[Pick?; 4]; 3] }

fn Whose.text(self) -> Text { plain_home.residents[Int(self)] }
fn Who.text(self) -> Text { plain_home.relatives[Int(self)] }

// `ids` and `clients` go by name.
type Home {
  manager: TestClient,
  began: Moment,
  ids: Map<Text, Text> = Map(),
  clients: Map<Text, TestClient> = Map(),
  revisions: Map<(Text, Int), Int> = Map(),
  reply_count: Int = 0,
  model: Model = Model {},
}

// Everyone starts out in both families, and only the model's questions are being asked.
fn new_home() -> Home {
  var home = Home { manager: signed_in("admin"), began: Clock.now() }
  for id in question_count + 1..=standard_questions.all.size {
    home.manager.send(Server.questions.set_retired(id, true))
  }

  for id in 1..=question_count {
    home.model.wordings[id] = standard_questions.all[id - 1].wording
  }

  for name in plain_home.residents { home.ids[name] = admitted(home.manager, name) }
  for who in Who.all {
    name = who.text()
    home.clients[name] = related(home.manager, home.ids["Edith"], name)
    home.ids[name] = id_of(home.manager, name)
    home.model.family.add(("Edith", name))
    home.apply(:toggle_in_family(:walter, who))
  }

  home
}

// ## Steps
// Each is refused exactly when the model says so.

// No two replies have the same words, so one can't pass for another.
fn Home.new_reply(edit self, id: Int, pick: Pick) -> Reply {
  @reply_count += 1
  choices = standard_questions.all[id - 1].choices
  Reply {
    choice: if pick is :something_else { none } else { choices[Int(pick)] },
    words: "Reply {@reply_count}",
  }
}

fn Home.answer(edit self, resident: Text, id: Int, said: Said) {
  seen = Seen.of(@revisions.get((resident, id)) else 0)
  wording = Seen.of(@model.wordings[id])
  call = Server.answers.record(@ids[resident], id, seen, wording, said.reply, said.shares_words)
  is_allowed = not @model.left.has(resident) and not @model.retired.has(id)
  if not was_saved(@manager.post_call(call).status(), is_allowed) { return }
  @model.record(resident, id, said)
  @revisions.get_or_insert((resident, id), 0) += 1
}

fn Home.strike(edit self, resident: Text, id: Int) {
  seen = Seen.of(@revisions.get((resident, id)) else 0)
  call = Server.answers.strike_out(@ids[resident], id, seen)
  is_allowed = not @model.left.has(resident) and @model.answer(resident, id) is not none
  if not was_saved(@manager.post_call(call).status(), is_allowed) { return }
  @model.strike_answer(resident, id)
  @revisions[(resident, id)] += 1
}

fn ending_of(kind: OutcomeKind) -> Ending { Ending.from_name(kind.name) else never }

fn Home.outcome(edit self, resident: Text, id: Int, kind: OutcomeKind) {
  seen = Seen.of(@revisions.get((resident, id)) else 0)
  call = Server.answers.record_outcome(@ids[resident], id, seen, Seen.of(@model.wordings[id]), kind)
  is_allowed = not @model.left.has(resident) and not @model.retired.has(id)
  if not was_saved(@manager.post_call(call).status(), is_allowed) { return }
  @model.note_entry(resident, id, ending_of(kind))
  @revisions.get_or_insert((resident, id), 0) += 1
}

// This takes the oldest outcome even if it's struck out, or else the newest that stands.
fn Home.strike_outcome(edit self, resident: Text, id: Int, is_oldest: Bool) {
  history = @model.history(resident, id)
  found = if is_oldest {
    history.find_where(it => it.ending is not :answered)
  } else {
    history.find_last_where(it => it.ending is not :answered and it.stands)
  }

  place = found else return
  position = history[..place].count(it => it.ending is not :answered)
  call =
    Server.answers.strike_outcome(@ids[resident], id, Seen.of(@revisions[(resident, id)]), position)
  is_allowed = not @model.left.has(resident) and history[place].stands
  if not was_saved(@manager.post_call(call).status(), is_allowed) { return }
  @model.entries[(resident, id)][place].stands = false
  @revisions[(resident, id)] += 1
}

// Sessions may have ended by then.
fn Home.pause(edit self, days: Int) {
  wait(24h * days)
  @model.today += days
  @manager = signed_in("admin")
  for name in plain_home.relatives { @clients[name] = signed_in(name) }
}

fn Home.may_change(self, resident: Text, relative: Text, id: Int) -> Bool {
  @model.has_form(resident, relative) and not @model.is_final(resident, relative, id)
}

fn Home.guess(edit self, resident: Text, relative: Text, id: Int, reply: Reply) {
  seen = Seen.of(@model.guess(resident, relative, id))
  call = Server.guesses.give(@ids[resident], id, seen, reply)
  is_allowed = @may_change(resident, relative, id) and not @model.retired.has(id)
  if not was_saved(@clients[relative].post_call(call).status(), is_allowed) { return }
  @model.guessed[(resident, relative, id)] = reply
}

fn Home.take_back(edit self, resident: Text, relative: Text, id: Int) {
  seen = Seen.of(@model.guess(resident, relative, id))
  call = Server.guesses.take_back(@ids[resident], id, seen)
  is_allowed = @may_change(resident, relative, id)
  if not was_saved(@clients[relative].post_call(call).status(), is_allowed) { return }
  _ = @model.guessed.swap_remove((resident, relative, id))
}

fn Home.remind(self, resident: Text, relative: Text) {
  (since, listed) = (checkpoint(), @model.reminder(resident, relative))
  call = Server.reminders.send(@ids[resident], @ids[relative])
  if not was_saved(@manager.post_call(call).status(), not listed.is_empty()) { return }
  email = only_email(since, relative)
  expect email.subject == "A few questions about {resident}"
  expect email.link == "https://app.example/forms/{@ids[resident]}"
  expect email.headings == listed.map(id => Text(standard_questions.all[id - 1].heading))

  // It has every line that's "Not known yet".
  for id in @model.asked() {
    if @model.line(resident, id).is_empty() and @model.declined(resident, id) is none {
      expect email.headings.has(standard_questions.all[id - 1].heading)
    }
  }
}

// With only two wordings, a question is often put back as it was.
fn Home.reword(edit self, id: Int, is_standard: Bool) {
  standard = standard_questions.all[id - 1]
  wording: Wording = if is_standard { standard.wording } else { "Well?" }
  if @model.retired.has(id) {
    expect reword_question(@manager, id, standard.heading, wording) fails e and e.kind is :invalid
    return
  }

  reword_question(@manager, id, standard.heading, wording)
  @model.wordings[id] = wording
}

fn Home.toggle_in_family(edit self, resident: Text, relative: Text) {
  if @model.family.has((resident, relative)) {
    @manager.send(Server.family.remove(@ids[resident], @ids[relative]))
  } else {
    call = Server.family.invite(@ids[resident], relative, "{relative}@example.com", "Niece")
    if not was_saved(@manager.post_call(call).status(), not @model.left.has(resident)) { return }
  }

  toggle(edit @model.family, (resident, relative))
}

// A 500 isn't a refusal, but a rule or a panic that the mutation should have seen coming.
fn was_saved(status: Int, is_allowed: Bool) -> Bool {
  expect if is_allowed { status == 200 } else { 400 <= status < 500 }
  is_allowed
}

fn toggle<T: Key + Copy + Owned>(edit set: Set<T>, item: T) {
  if set.has(item) { _ = set.swap_remove(item) } else { set.add(item) }
}

fn Home.apply(edit self, step: Step) {
  match step {
    :answer(whose, id, pick, shares_words) => {
      reply = @new_reply(id, pick)
      @answer(whose.text(), id, Said { reply, shares_words })
    }
    :strike(whose, id) => @strike(whose.text(), id)
    :outcome(whose, id, kind) => @outcome(whose.text(), id, kind)
    :strike_outcome(whose, id, is_oldest) => @strike_outcome(whose.text(), id, is_oldest)
    :pause(pause) => @pause(pause.days)
    :guess(whose, who, id, pick) => {
      reply = @new_reply(id, pick)
      @guess(whose.text(), who.text(), id, reply)
    }
    :take_back(whose, who, id) => @take_back(whose.text(), who.text(), id)
    :remind(whose, who) => @remind(whose.text(), who.text())
    :toggle_in_family(whose, who) => @toggle_in_family(whose.text(), who.text())
    :reword(id, is_standard) => @reword(id, is_standard)
    :toggle_retired(id) => {
      toggle(edit @model.retired, id)
      @manager.send(Server.questions.set_retired(id, @model.retired.has(id)))
    }
    :toggle_left(whose) => {
      name = whose.text()
      toggle(edit @model.left, name)
      @manager.send(Server.residents.set_has_left(@ids[name], @model.left.has(name)))
    }
  }

  @model.note_final_guesses()
}

fn Home.open(edit self, whose: Whose, opening: Opening) {
  for id in 1..=question_count {
    if opening.answers[id - 1] is some(pick) { @apply(:answer(whose, id, pick, id % 2 == 0)) }
    for who in Who.all {
      if opening.guesses[Int(who)][id - 1] is some(pick) { @apply(:guess(whose, who, id, pick)) }
    }
  }
}

// ## Comparing

fn fraction(score: Score) -> (Int, Int) { (score.matched, Int(score.matched) + score.missed) }

fn counts(tally: Tally) -> List<Int> {
  [tally.own, tally.declined, tally.guessed, tally.unknown, tally.ask_again]
}

fn Home.day_of(self, moment: Moment) -> Int { (moment - @began).ms() / 24h.ms() }

fn Home.entry_of(self, outcome: ShownOutcome) -> Entry {
  Entry {
    ending: ending_of(outcome.kind),
    day: @day_of(outcome.recorded_at),
    stands: outcome.struck_by is none,
  }
}

fn Home.check_outcomes(self, resident: Text, id: Int, preference: Preference, note: ShownOutcome?) {
  expect @model.declined(resident, id)
    == if preference is :declined(it) { @entry_of(it) } else { none }
  expect @model.note(resident, id) == note.map(it => @entry_of(it))
}

fn quotes(preference: Preference) -> List<Quote> {
  match preference {
    :own(answer) => [Quote { name: "the resident", reply: answer.reply, score: none }]
    :guessed(guesses) => guesses
      .map(it => Quote { name: it.name, reply: it.reply, score: fraction(it.score) })
      .sorted_by(it => it.name[..])
    :declined(_) | :unknown => []
  }
}

fn Home.check_sheet(self, resident: Text) {
  sheet = @manager.send(Server.sheets.sheet(@ids[resident]))
  expect sheet.lines.map(line => (line.question.id, quotes(line.preference)))
    == @model.asked().map(id => (id, @model.line(resident, id)))
  expect counts(sheet.tally) == @model.tally(resident)
  for line in sheet.lines {
    expect line.question.wording == @model.wordings[line.question.id]
    expect line.should_ask_again == @model.is_ask_again(resident, line.question.id)
    @check_outcomes(resident, line.question.id, line.preference, line.note)
    if line.preference is :own(answer) {
      expect answer.shares_words == @model.answer(resident, line.question.id)?.shares_words
    }
  }
}

fn Home.check_histories(self, resident: Text) {
  for prompt in @manager.send(Server.answers.interview(@ids[resident])) {
    expect prompt.history.map(it => it.asked_as)
      == @model.earlier_wordings(resident, prompt.question.id)
    expect prompt.timing.is_due() == @model.is_due(resident, prompt.question.id)
    entries = prompt.history.map(it => match it.entry {
      :outcome(outcome, _) => @entry_of(outcome)
      :answer(answer) => Entry {
        ending: :answered,
        day: @day_of(answer.recorded_at),
        stands: answer.struck_by is none,
      }
    })

    expect entries == @model.history(resident, prompt.question.id).reversed()
  }
}

fn Home.check_to_ask(self) {
  listed = @manager.send(Server.to_ask.list())
  everyone = @residents(have_left: false).map(name => {
    (name, @model.last_asked(name), @model.asked().filter(id => @model.is_due(name, id)))
  })

  expect listed.map(
    it => (it.name, it.last_asked.map(at => @day_of(at)), it.due.map(due => due.id))
  ) == everyone.filter(it => not it.2.is_empty())
}

fn Home.check_standings(self, resident: Text) {
  standings = @manager.send(Server.standings.of_resident(@ids[resident]))
  ranked = standings.relatives.map(it => it.name)
  expect ranked.sorted() == @model.family_of(resident)
  accuracies = ranked.map(name => @model.accuracy(resident, name))
  expect accuracies == accuracies.sorted().reversed()

  for it in standings.relatives {
    expect fraction(it.score) == @model.score(resident, it.name)
    expect it.is_closest == @model.closest(resident).has(it.name)
    expect it.guessed == @model.asked().count(id => @model.guess(resident, it.name, id) is not none)
  }

  expect standings.comparisons.map(row => row.question_id) == @model.asked()
  for row in standings.comparisons {
    expect row.answer == @model.answer(resident, row.question_id)?.reply
    expect (row.answer is none and row.would_rather_not_say)
      == (@model.declined(resident, row.question_id) is not none)
    expect row.guesses == ranked.map(name => @model.guess(resident, name, row.question_id))
  }
}

fn Home.residents(self, have_left: Bool) -> List<Text> {
  plain_home.residents.filter(name => @model.left.has(name) == have_left)
}

fn Home.check_round(self, wanted: Int) {
  round = @manager.send(Server.rounds.round(wanted))
  asked = @model.asked()
  expect round?.question.id == if asked.has(wanted) { wanted } else { asked.first() }
  shown = round else return
  expect shown.stops.map(stop => (stop.name, quotes(stop.preference)))
    == @residents(have_left: false).map(name => (name, @model.line(name, shown.question.id)))
  for stop in shown.stops {
    @check_outcomes(stop.name, shown.question.id, stop.preference, stop.note)
  }
}

fn Home.check_list(self, have_left: Bool) {
  listed = @manager.send(Server.residents.list(have_left))
  expect listed.map(it => (it.name, counts(it.tally), it.closest.sorted()))
    == @residents(have_left).map(name => (name, @model.tally(name), @model.closest(name)))
}

fn Home.check_forms(self, relative: Text) {
  client = @clients[relative]
  open = plain_home.residents.filter(name => @model.has_form(name, relative))
  expect client.send(Server.guesses.my_residents()) == open.map(name => @ids[name])
  for resident in plain_home.residents {
    asking = Server.guesses.form(@ids[resident])
    if not open.has(resident) {
      expect client.send(asking) fails e and e.kind is :not_found
      continue
    }

    form = client.send(asking)
    expect form.name == resident and form.lines.map(line => line.question.id) == @model.asked()
    for line in form.lines {
      expect line.guess == @model.guess(resident, relative, line.question.id)
      expect line.answer == @model.revealed(resident, relative, line.question.id)
      expect line.is_final == @model.is_final(resident, relative, line.question.id)
    }
  }
}

fn Home.check_everything(self) {
  for resident in plain_home.residents {
    @check_sheet(resident)
    @check_histories(resident)
    @check_standings(resident)
  }

  for id in 1..=question_count { @check_round(id) }
  for have_left in [false, true] { @check_list(have_left) }
  for relative in plain_home.relatives { @check_forms(relative) }
  @check_to_ask()
}

fn play_history(edith: Opening, walter: Opening, steps: [Step]) {
  play(() => {
    var home = new_home()
    home.open(:edith, edith)
    home.open(:walter, walter)
    home.check_everything()
    for step in steps {
      home.apply(step)
      home.check_everything()
    }

    for whose in Whose.all {
      for who in Who.all { home.apply(:remind(whose, who)) }
    }
  })
}

test "everything that's shown matches a plain model, after any history" (
  edith: Opening,
  walter: Opening,
  steps: [Step; 16],
) with scenarios {
  set_time_limit(5m)
  play_history(edith, walter, steps)
}

// Ann knows Edith and not Walter, and Bo the other way round. Only question 4 is left to borrow.
test "what's shown matches the model when two families overlap, and everything is undone"
    with scenarios {
  set_time_limit(2m)
  answers: [Pick?; 4] = [:first, :first, :something_else, none]
  right: [Pick?; 4] = [:first, :first, :something_else, :first]
  half: [Pick?; 4] = [:first, :second, none, :something_else]
  wrong: [Pick?; 4] = [:second, :first, :first, :second]
  edith = Opening { answers, guesses: [right, wrong, half] }
  walter = Opening { answers, guesses: [wrong, right, half] }
  play_history(edith, walter, [
    :toggle_in_family(:edith, :ann), :guess(:edith, :ann, 4, :second), :toggle_retired(3),
    :toggle_retired(1), :guess(:walter, :cy, 3, :first), :answer(:walter, 1, :second, true),
    :toggle_left(:edith), :toggle_in_family(:edith, :ann), :take_back(:edith, :bo, 4),
    :strike(:edith, 2), :toggle_retired(2), :toggle_retired(4), :toggle_left(:edith),
    :toggle_retired(1), :toggle_retired(4), :toggle_in_family(:edith, :ann),
    :answer(:edith, 1, :second, true), :strike(:edith, 1), :strike(:edith, 1),
    :guess(:edith, :bo, 1, :first), :take_back(:walter, :bo, 4), :take_back(:walter, :bo, 1),
  ])
}

// Steps that are drawn at random seldom pile up on one question.
test "what's shown matches the model as one answer is shared, kept private and struck out" (
  changes: [Bool?; 8],
) with scenarios {
  set_time_limit(5m)
  guessed = Opening { answers: [none; 4], guesses: [[some(Pick.first), none, none, none]; 3] }
  play_history(guessed, guessed, changes.map(change => match change {
    some(shares_words) => Step.answer(:edith, 1, :first, shares_words)
    none => Step.strike(:edith, 1)
  }))
}

type Turn =
  | answer
  | strike
  | ann_guesses
  | ann_takes_back
  | bo_guesses
  | toggle_ann
  | reword(is_standard: Bool)

test "what's shown matches the model as one question is answered, struck, guessed and reworded" (
  turns: [Turn; 10],
) with scenarios {
  set_time_limit(5m)
  blank = Opening { answers: [none; 4], guesses: [[none; 4]; 3] }
  slip: List<Step> = [:answer(:edith, 1, :first, true), :strike(:edith, 1)]
  play_history(
    blank,
    blank,
    slip + turns.map(turn => match turn {
      :answer => Step.answer(:edith, 1, :first, true)
      :strike => Step.strike(:edith, 1)
      :ann_guesses => Step.guess(:edith, :ann, 1, :second)
      :ann_takes_back => Step.take_back(:edith, :ann, 1)
      :bo_guesses => Step.guess(:edith, :bo, 1, :first)
      :toggle_ann => Step.toggle_in_family(:edith, :ann)
      :reword(is_standard) => Step.reword(1, is_standard)
    }),
  )
}

type Visit =
  | answer
  | strike
  | outcome(OutcomeKind)
  | strike_outcome(is_oldest: Bool)
  | ann_guesses
  | pause(Pause)

test "what's shown matches the model after any visits to someone who twice couldn't answer" (
  visits: [Visit; 10],
) with scenarios {
  set_time_limit(5m)
  guessed = Opening { answers: [none; 4], guesses: [[some(Pick.first), none, none, none]; 3] }
  twice = List.filled(2, Step.outcome(:edith, 1, :could_not_answer))
  play_history(
    guessed,
    guessed,
    twice + visits.map(visit => match visit {
      :answer => Step.answer(:edith, 1, :first, true)
      :strike => Step.strike(:edith, 1)
      :outcome(kind) => Step.outcome(:edith, 1, kind)
      :strike_outcome(is_oldest) => Step.strike_outcome(:edith, 1, is_oldest)
      :ann_guesses => Step.guess(:edith, :ann, 1, :second)
      :pause(pause) => Step.pause(pause)
    }),
  )
}
