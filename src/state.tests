// These tests break each rule in `State.rules` on purpose. The mutations never do, so nothing else
// would notice if a rule were weakened or removed.

import ./answer_log { Answer, Outcome }

const relative = Role.relative.rank()
const carer = Role.carer.rank()
const manager = Role.manager.rank()

const drink = Question {
  topic: :mornings,
  heading: "Drink",
  wording: "Tea or coffee?",
  choices: ["Tea", "Coffee"],
}

const tea = Answer {
  reply: Reply { choice: "Tea" },
  shares_words: false,
  recorded_by: "cara",
  recorded_at: Moment.epoch(),
}

// Edith has answered the first question and not the second. Her niece Ann has guessed both, and her
// niece Cy neither.
fn sample_state() -> State {
  var sample = State {}
  sample.residents.insert("edith", Resident { profile: Profile { name: "Edith" } })
  sample.questions.insert(1, drink)
  sample.questions.insert(2, drink)
  put_answers(edit sample, [tea])
  for id in ["ann", "cy"] {
    sample.family.insert(("edith", id), Kinship { relationship: "Niece" })
  }

  for question_id in [1, 2] { put_guess(edit sample, "ann", question_id, "Coffee") }
  sample
}

fn put_guess(
  edit db: State,
  relative_id: Str,
  question_id: Int,
  choice: Text,
  answers_missed: Size = 0,
) {
  guess = Guess { reply: Reply { choice }, given_at: Moment.epoch(), answers_missed }
  db.guesses.put(("edith", relative_id, question_id), Private(relative_id, guess))
}

fn put_answers(edit db: State, answers: List<Answer>, outcomes: List<Outcome> = []) {
  db.answers.put(("edith", 1), Private("edith", AnswerLog { answers, outcomes }))
}

// Returns whether the rules let this person make this edit to the sample.
fn is_allowed(user_id: Str, role: Int, make_edit: fn(edit State)) -> Bool {
  allows(sample_state(), user_id, role, make_edit)
}

fn allows(before: State, user_id: Str, role: Int, make_edit: fn(edit State)) -> Bool {
  rule_broken(before, user_id, role, make_edit) is none
}

// The name of the first rule that the edit breaks.
fn rule_broken(before: State, user_id: Str, role: Int, make_edit: fn(edit State)) -> Text? {
  var after = copy before, tx = saved_state.fake_tx(user_id, Moment.epoch(), role)
  make_edit(edit after)
  saved_state.run_rules(before, after, edit tx)
  tx.broken_rule.map(it => Text(it.text()))
}

// ## Accounts

test "only staff can set someone else's name" {
  expect is_allowed("ann", relative, db => db.names.put("ann", "Ann"))
  expect not is_allowed("bo", relative, db => db.names.put("ann", "Ann"))
  expect is_allowed("cara", carer, db => db.names.put("ann", "Ann"))
}

test "a name is only removed along with its account" {
  var before = State {}, tx = saved_state.fake_tx("mo", Moment.epoch(), manager)
  bo = members.add_account(edit tx, "bo@example.com", members.no_password(), database)
  id = each(bo.id, "withdrawn")
  before.names.insert(id, "Bo")
  var after = copy before
  after.names.remove(id)
  saved_state.run_rules(before, after, edit tx)
  expect (tx.broken_rule is none) == (id == "withdrawn")
}

test "staff never become relatives" {
  var before = State {}, tx = saved_state.fake_tx("mo", Moment.epoch(), manager)
  cara = members.add_account(edit tx, "cara@example.com", members.no_password(), database)
  before.names.insert(cara.id, "Cara")
  role = each(relative, carer)
  members.set_role(edit tx, cara.id, role, members.allowed_by_app(), database)
  saved_state.run_rules(before, copy before, edit tx)
  expect (tx.broken_rule is none) == (role == carer)
}

type Tie = in_family | has_guessed | neither

test "relatives never become staff" {
  var before = sample_state(), tx = saved_state.fake_tx("mo", Moment.epoch(), manager)
  bo = members.add_account(edit tx, "bo@example.com", members.no_password(), database)
  before.names.insert(bo.id, "Bo")
  tie = each(Tie.all)
  match tie {
    :in_family => before.family.insert(("edith", bo.id), Kinship { relationship: "Son" })
    :has_guessed => put_guess(edit before, bo.id, 1, "Tea")
    :neither => {}
  }

  members.set_role(edit tx, bo.id, each(carer, manager), members.allowed_by_app(), database)
  saved_state.run_rules(before, copy before, edit tx)
  expect (tx.broken_rule is none) == (tie is :neither)
}

test "staff never join a family" {
  before = sample_state()
  var after = copy before, tx = saved_state.fake_tx("mo", Moment.epoch(), manager)
  dev = members.add_account(edit tx, "dev@example.com", members.no_password(), database)
  role = each(relative, carer, manager)
  members.set_role(edit tx, dev.id, role, members.allowed_by_app(), database)
  after.family.insert(("edith", dev.id), Kinship { relationship: "Son" })
  saved_state.run_rules(before, after, edit tx)
  expect (tx.broken_rule is none) == (role == relative)
}

// ## Residents and families

test "only staff change a resident or their family" {
  renamed = Resident { profile: Profile { name: "Edie" } }
  expect is_allowed("cara", carer, db => db.residents.put("edith", renamed))
  expect not is_allowed("ann", relative, db => db.residents.put(each("edith", "new"), renamed))
  niece = Kinship { relationship: "Niece" }
  expect is_allowed("cara", carer, db => db.family.put(("edith", "bo"), niece))
  expect not is_allowed("bo", relative, db => db.family.put(("edith", "bo"), niece))
}

test "a resident is never removed" {
  expect not is_allowed("mo", manager, db => db.residents.remove("edith"))
}

test "a relationship is never rewritten" {
  son = Kinship { relationship: "Son" }
  expect not is_allowed("mo", manager, db => db.family.put(("edith", "ann"), son))
  expect is_allowed("cara", carer, db => db.family.put(("edith", "bo"), son))
  expect is_allowed("cara", carer, db => db.family.remove(("edith", "ann")))
}

// ## Questions

test "only a manager changes the questions" {
  (id, retired) = (each(1, 3), Question { ..drink, is_retired: true })
  expect is_allowed("mo", manager, db => db.questions.put(id, retired))
  expect not is_allowed("cara", carer, db => db.questions.put(id, retired))
}

const reworded = Question {
  ..drink,
  heading: "Cup",
  wording: "Well?",
  first_wording: drink.wording,
}

test "a question keeps its choices, place and first wording" {
  expect is_allowed("mo", manager, db => db.questions.put(1, reworded))
  expect not is_allowed("cara", carer, db => db.questions.put(1, reworded))

  changed = each(
    Question { ..drink, wording: "Well?" },
    Question { ..reworded, first_wording: "Any tea?" },
    Question { ..drink, choices: ["A", "B"] },
    Question { ..drink, topic: :meals },
  )
  expect not is_allowed("mo", manager, db => db.questions.put(1, changed))
  expect not is_allowed("mo", manager, db => db.questions.remove(1))
}

test "a retired question isn't reworded" {
  var before = sample_state()
  before.questions.put(1, Question { ..drink, is_retired: true })
  changed = Question { ..reworded, is_retired: each(true, false) }
  expect not allows(before, "mo", manager, db => db.questions.put(1, changed))
}

// ## Answers and outcomes

test "only staff record an answer" {
  by_ann = Answer { ..tea, recorded_by: "ann" }
  expect not is_allowed("ann", relative, db => put_answers(edit db, [tea, by_ann]))
}

test "answers stop when a resident leaves" {
  has_left = each(false, true)
  var before = sample_state()
  before.residents.put("edith", Resident { profile: Profile { name: "Edith" }, has_left })
  expect allows(before, "cara", carer, db => put_answers(edit db, [tea, tea])) != has_left
}

test "an answer says who recorded it, and is never rewritten or removed" {
  by_dev = Answer { ..tea, recorded_by: "dev" }
  expect is_allowed("dev", carer, db => put_answers(edit db, [tea, by_dev]))
  expect is_allowed("dev", carer, db => put_answers(edit db, [Answer { ..tea, struck_by: "dev" }]))

  tampered: List<Answer> = each(
    [],
    [by_dev],
    [tea, tea],
    [tea, Answer { ..by_dev, recorded_at: Moment.epoch() + 1h }],
    [Answer { ..tea, reply: Reply { choice: "Coffee" } }],
    [Answer { ..tea, struck_by: "cara" }],
    [tea, Answer { ..by_dev, struck_by: "cara" }],
  )
  expect not is_allowed("dev", carer, db => put_answers(edit db, tampered))
  expect not is_allowed("mo", manager, db => db.answers.remove(("edith", 1)))
}

// `tea` has no `asked_as`, like every answer that was saved before questions could be reworded.
test "an answer from an earlier release was asked in the question's first wording" {
  expect each(drink, reworded).wording_for(tea) == "Tea or coffee?"
  expect reworded.wording_for(Answer { ..tea, asked_as: "Any tea?" }) == "Any tea?"
}

test "a new answer says what was asked" {
  var before = sample_state()
  before.questions.put(1, reworded)
  asked_as = each<Text?>("Well?", "Tea or coffee?", none)
  expect allows(before, "cara", carer, db => put_answers(edit db, [
    tea,
    Answer { ..tea, asked_as },
  ])) == (asked_as == "Well?")
  expect not allows(before, "cara", carer, db => {
    put_answers(edit db, [Answer { ..tea, asked_as: "Well?" }])
  })
}

test "a new answer fits its question" {
  odd = Answer { ..tea, reply: each(Reply { choice: "Gin" }, Reply { choice: none }) }
  expect not is_allowed("cara", carer, db => put_answers(edit db, [tea, odd]))
}

test "an added answer and an earlier one are each held to their question" {
  gin = Answer { ..tea, reply: Reply { choice: "Gin" } }
  (first, second) = (each(tea, gin), each(tea, gin))
  var before = sample_state()
  put_answers(edit before, [first])
  expect rule_broken(before, "cara", carer, db => put_answers(edit db, [first, second]))
    == if second == gin {
      "a new answer fits its question"
    } else if first == gin {
      "every answer fits its question"
    } else {
      none
    }
}

const declined = Outcome {
  kind: :rather_not_say,
  recorded_by: "cara",
  recorded_at: Moment.epoch(),
  asked_as: "Tea or coffee?",
  answers_before: 1,
}

test "only staff record an outcome, for a resident who lives here, and it says what was asked" {
  (role, has_left) = (each(relative, carer), each(false, true))
  var before = sample_state()
  before.residents.put("edith", Resident { profile: Profile { name: "Edith" }, has_left })
  outcome = each(declined, Outcome { ..declined, asked_as: "Well?" })
  expect allows(before, "cara", role, db => put_answers(edit db, [tea], [outcome]))
    == (role == carer and not has_left and outcome == declined)
}

test "an outcome says who recorded it, and is never rewritten or removed" {
  var before = sample_state()
  struck = Outcome { ..declined, struck_by: "cara" }
  put_answers(edit before, [tea], [struck, declined])
  by_dev = Outcome { ..declined, recorded_by: "dev" }
  struck_by_dev = Outcome { ..declined, struck_by: "dev" }
  expect allows(before, "dev", carer, db => put_answers(edit db, [tea], [struck, declined, by_dev]))
  expect allows(before, "dev", carer, db => put_answers(edit db, [tea], [struck, struck_by_dev]))

  tampered: List<Outcome> = each(
    [struck],
    [struck, by_dev],
    [struck, struck],
    [declined, declined],
    [struck_by_dev, declined],
    [struck, Outcome { ..declined, kind: :could_not_answer }],
    [struck, declined, declined],
    [struck, declined, Outcome { ..by_dev, recorded_at: Moment.epoch() + 1h }],
    [struck, declined, Outcome { ..by_dev, struck_by: "dev" }],
    [struck, declined, Outcome { ..by_dev, answers_before: 0 }],
    [struck, declined, Outcome { ..by_dev, answers_before: 2 }],
  )
  expect not allows(before, "dev", carer, db => put_answers(edit db, [tea], tampered))
}

// ## Guesses

test "a relative changes only their own guesses at their own form" {
  expect is_allowed("cy", relative, db => put_guess(edit db, "cy", 2, "Tea"))
  expect not is_allowed("bo", relative, db => put_guess(edit db, "bo", 2, "Tea"))
  expect not is_allowed("cy", relative, db => put_guess(edit db, "ann", 2, "Tea"))
  expect not is_allowed("mo", manager, db => put_guess(edit db, "ann", 2, "Tea"))
  expect not is_allowed("mo", manager, db => db.guesses.remove(("edith", "ann", 2)))
}

test "staff never give or change a guess, even if they're somehow in the family" {
  expect not is_allowed("cy", each(carer, manager), db => put_guess(edit db, "cy", 2, "Tea"))
  expect not is_allowed("ann", carer, db => db.guesses.remove(("edith", "ann", 2)))
}

test "guesses stop when a resident leaves" {
  has_left = each(false, true)
  var before = sample_state()
  before.residents.put("edith", Resident { profile: Profile { name: "Edith" }, has_left })
  expect allows(before, "cy", relative, db => put_guess(edit db, "cy", 2, "Tea")) != has_left
  expect allows(before, "ann", relative, db => db.guesses.remove(("edith", "ann", 2))) != has_left
}

test "a new guess fits its question" {
  expect not is_allowed("cy", relative, db => put_guess(edit db, "cy", 2, "Gin"))
  expect not is_allowed("cy", relative, db => put_guess(edit db, "cy", 99, "Tea"))
}

test "a guess is final once the resident has answered" {
  expect is_allowed("cy", relative, db => put_guess(edit db, "cy", 1, "Tea"))
  expect is_allowed("ann", relative, db => put_guess(edit db, "ann", 2, "Tea"))
  expect not is_allowed("ann", relative, db => put_guess(edit db, "ann", 1, "Tea"))
  expect not is_allowed("ann", relative, db => db.guesses.remove(("edith", "ann", 1)))
}

const struck_tea = Answer { ..tea, struck_by: "cara" }

test "a guess stays final after a strike-out, unless it missed every answer" {
  var before = sample_state()
  (history, answers_missed, is_open) = each<(List<Answer>, Size, Bool)>(
    ([struck_tea], 0, false),
    ([struck_tea], 1, true),
    ([struck_tea, tea], 1, false),
    ([struck_tea, struck_tea], 1, false),
  )
  put_answers(edit before, history)
  put_guess(edit before, "ann", 1, "Coffee", answers_missed)
  expect allows(before, "ann", relative, db => put_guess(edit db, "ann", 1, "Tea", history.size))
    == is_open
  expect allows(before, "ann", relative, db => db.guesses.remove(("edith", "ann", 1))) == is_open
}

test "a guess only misses answers that are all struck out" {
  var before = sample_state()
  (history, right) =
    each<(List<Answer>, Size)>(([tea], 0), ([tea, struck_tea], 0), ([struck_tea, struck_tea], 2))
  put_answers(edit before, history)
  answers_missed: Size = each(0, 1, 2, 3)
  expect allows(before, "cy", relative, db => put_guess(edit db, "cy", 1, "Tea", answers_missed))
    == (answers_missed == right)
}
