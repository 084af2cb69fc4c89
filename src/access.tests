import calls { Seen }
import server/access_test { Customer }
import server/request_search
import server/scenarios { TestClient, anonymous }
import server/two_worlds
import ../share/outcomes { OutcomeKind }
import ./answers
import ./family
import ./guesses
import ./helpers {
  admitted, as_drink, edith_and_ann, first_drink, give_guess, id_of, invited, record_answer,
  record_outcome, related, signed_in, strike_answer, strike_outcome, waking,
}
import ./main { play }
import ./people
import ./questions
import ./reminders

// This fails if one family can see or change what's another's, or use what's only for staff. It
// finds each export by itself.
test "each route keeps families apart" with scenarios {
  set_time_limit(5m)
  access_test.run(play, set_up_family, [
    :shared("/_calls/account/join"),
    :shared("/_calls/reset/*"),
  ])
}

// Each role is refused everything but its exceptions, so a route that's added later is covered too.
const not_for_relatives = """
  /_calls/* except /_calls/guesses/* /_calls/account/* /_calls/reset/* /_calls/live /_calls/session
  /_calls/sign_out
  """

const not_for_carers = """
  /_calls/people/* /_calls/questions/* except /_calls/people/list /_calls/people/invite
  /_calls/people/withdraw /_calls/people/set_disabled /_calls/questions/list
  """

const only_for_staff: List<Text> = [
  "/_calls/answers/*",
  "/_calls/family/*",
  "/_calls/people/*",
  "/_calls/questions/*",
  "/_calls/reminders/*",
  "/_calls/residents/*",
  "/_calls/rounds/*",
  "/_calls/sheets/*",
  "/_calls/standings/*",
  "/_calls/to_ask/*",
]

// This is called for each of two families, on one server.
fn set_up_family(name: Str) -> Customer {
  (signed_out, manager) = (invited("old-{name}").0, signed_in("admin"))
  expect signed_out.post("/_calls/sign_out", "").status() == 204
  ((carer, carer_id), (leaver, leaver_id)) =
    (invited("carer-{name}", :carer), invited("left-{name}", :carer))
  for role in [Role.manager, Role.carer] { manager.send(Server.people.set_role(carer_id, role)) }
  manager.send(Server.people.invite("Typo", "typo-{name}@example.com", :carer))
  manager.send(Server.people.withdraw(id_of(manager, "typo-{name}")))

  // Questions belong to the whole home, so this one is retired before it reaches another family.
  manager.send(Server.questions.add(:evenings, "Paper", "Would you like a paper?", "Yes\nNo"))
  added = manager.send(Server.questions.list()).last() else never
  manager.send(Server.questions.reword(added.id, Seen.of(0), "Newspaper", "Any newspaper?"))
  _ = manager.send(Server.questions.answer_count(added.id))
  manager.send(Server.questions.set_retired(added.id, true))

  // A real rewording only works once. This one changes nothing, so everyone can try it later.
  manager.send(
    Server.questions.reword(waking, Seen.of(0), "Waking", "When do you like to wake up?")
  )

  resident = admitted(manager, "Grandma {name}")
  (relative, cousin) =
    (related(manager, resident, name), related(manager, resident, "cousin-{name}"))
  _ = manager.send(Server.family.invite(resident, "Slow", "slow-{name}@example.com", "Son"))
  manager.send(Server.family.invite_again(resident, id_of(manager, "slow-{name}")))
  manager.send(Server.reminders.send(resident, id_of(manager, name)))
  record_answer(manager, resident, first_drink, "Coffee")
  strike_answer(manager, resident, first_drink)
  record_answer(manager, resident, first_drink, "Tea", "Said by {name}", shares_words: true)
  give_guess(relative, resident, first_drink, "Tea", "Guessed by {name}")
  give_guess(relative, resident, waking, "After 9")
  relative.send(Server.guesses.take_back(resident, waking, Seen.of(some(Reply {
    choice: "After 9",
  }))))

  for kind in OutcomeKind.all { record_outcome(manager, resident, waking, kind) }
  strike_outcome(manager, resident, waking, 0)

  removal = Server.family.remove(resident, id_of(manager, "cousin-{name}"))
  Customer {
    people: [copy relative],
    staff: [copy manager, copy carer],
    staff_only: only_for_staff,
    refused: [
      (signed_out, "/_calls/account/me"),
      (relative, not_for_relatives),
      (carer, not_for_carers),
    ],
    leavers: [
      (leaver, manager.new_call(Server.people.set_disabled(leaver_id, true))),
      (cousin, manager.new_call(removal)),
    ],
  }
}

// ## Secrets
// Each of these plays a scene twice, changing only a secret, and fails if any route then sends an
// outsider something different.

const tea = Reply { choice: "Tea" }
const gin = Reply { choice: "Gin" }
const late = Reply { choice: "After 9" }

// The test can't make up these calls' arguments, so each outsider sends them in the scene.
fn try_writes(outsiders: [TestClient], id: Str) {
  for outsider in outsiders {
    _ = outsider.post_call(
      Server.answers.record(id, first_drink, Seen.of(0), as_drink(), tea, false)
    )
    _ = outsider.post_call(Server.answers.strike_out(id, first_drink, Seen.of(1)))
    _ = outsider.post_call(
      Server.answers.record_outcome(id, first_drink, Seen.of(0), as_drink(), :rather_not_say)
    )
    _ = outsider.post_call(Server.answers.strike_outcome(id, first_drink, Seen.of(1), 0))
    _ = outsider.post_call(Server.family.invite_again(id, "someone"))
    _ = outsider.post_call(Server.reminders.send(id, "someone"))
    _ = outsider.post_call(Server.questions.add(:meals, "Salt", "Any salt?", "Yes\nNo"))
    _ = outsider.post_call(Server.questions.reword(waking, Seen.of(0), "Salt", "Any salt?"))
    _ = outsider.post_call(Server.guesses.take_back(id, first_drink, Seen.of(none)))
    _ = outsider.post_call(Server.guesses.give(id, first_drink, Seen.of(none), gin))
    _ = outsider.post_call(Server.guesses.give(id, waking, Seen.of(none), late))
    _ = outsider.post_call(Server.guesses.take_back(id, waking, Seen.of(some(late))))
  }
}

test "until they guess, a relative can't even tell that there's an answer" with scenarios {
  set_time_limit(5m)
  two_worlds.run(play, worlds => {
    (manager, edith, ann) = edith_and_ann()
    answering = Server.answers.record(edith, first_drink, Seen.of(0), as_drink(), tea, true)
    _ = worlds.secretly(
      owner: manager,
      outsiders: [ann, anonymous()],
      () => manager.post_call(answering),
    )
    try_writes([ann, anonymous()], edith)
  })
}

test "a relative can't tell that an answer was struck out before they guessed" with scenarios {
  set_time_limit(5m)
  two_worlds.run(play, worlds => {
    (manager, edith, ann) = edith_and_ann()
    _ = worlds.secretly(owner: manager, outsiders: [ann, anonymous()], () => {
      record_answer(manager, edith, waking, "Before 7")
      manager.post_call(Server.answers.strike_out(edith, waking, Seen.of(1)))
    })

    try_writes([ann, anonymous()], edith)
    give_guess(ann, edith, waking, "After 9")
  })
}

test "a relative can't tell that there's an outcome, whether or not they've guessed"
    with scenarios {
  set_time_limit(5m)
  (kind, has_guessed) = (each(OutcomeKind.all), each(false, true))
  two_worlds.run(play, worlds => {
    (manager, edith, ann) = edith_and_ann()
    if has_guessed { give_guess(ann, edith, first_drink, "Coffee") }
    recording = Server.answers.record_outcome(edith, first_drink, Seen.of(0), as_drink(), kind)
    _ = worlds.secretly(owner: manager, outsiders: [ann, anonymous()], () => {
      record_outcome(manager, edith, waking, kind)
      manager.post_call(recording)
    })

    try_writes([ann, anonymous()], edith)
  })
}

test "even after a guess, a relative can't tell what a resident said in private" with scenarios {
  set_time_limit(5m)
  two_worlds.run(play, worlds => {
    (manager, edith, ann) = edith_and_ann()
    give_guess(ann, edith, first_drink, "Coffee")
    kind = Reply { choice: "Tea", words: "Just as Ann makes it." }
    blunt = Reply { choice: "Tea", words: "Never let Ann make it." }
    _ = worlds.secretly_either(
      owner: manager,
      outsiders: [ann, anonymous()],
      () => manager.post_call(
        Server.answers.record(edith, first_drink, Seen.of(0), as_drink(), kind, false)
      ),
      () => manager.post_call(
        Server.answers.record(edith, first_drink, Seen.of(0), as_drink(), blunt, false)
      ),
    )
    try_writes([ann, anonymous()], edith)
  })
}

test "a relative can't tell what another has guessed" with scenarios {
  set_time_limit(5m)
  two_worlds.run(play, worlds => {
    (manager, edith, ann) = edith_and_ann()
    bo = related(manager, edith, "Bo")
    record_answer(manager, edith, first_drink, "Tea")
    give_guess(ann, edith, first_drink, "Coffee")
    guessing = Server.guesses.give(edith, first_drink, Seen.of(none), tea)
    _ = worlds.secretly(owner: bo, outsiders: [ann, anonymous()], () => bo.post_call(guessing))
    try_writes([ann, anonymous()], edith)
  })
}

test "only staff can tell what someone's email address is" with scenarios {
  set_time_limit(5m)
  two_worlds.run(play, worlds => {
    (manager, edith, ann) = edith_and_ann()
    _ = worlds.secretly_either(
      owner: manager,
      outsiders: [ann, anonymous()],
      () => manager.post_call(Server.family.invite(edith, "Bo", "bo@example.com", "Son")),
      () => manager.post_call(Server.family.invite(edith, "Bo", "bob@example.com", "Son")),
    )
    try_writes([ann, anonymous()], edith)
  })
}

// A 500 would mean that a mutation is missing a refusal in words that a person would understand.
test "no request breaks a rule or panics" (seed: request_search.Seed) with scenarios {
  set_time_limit(5m)
  request_search.run(play, seed, set_up_family)
}
