import tasks
import test_tabs { css }
import server/scenarios { kill, start, wait }
import ./helpers {
  admitted, edith_and_ann, form_line, give_guess, invited, music, prompt, record_answer,
  reword_question, signed_in, strike_answer, treats, waking,
}
import ./main { play }
import ./residents

with scenarios

expect read_choices(" Yes \r\n\nNo\n") == ["Yes", "No"]
expect read_choices("Yes\n\u{200B}\nNo\n \u{2060} ") == ["Yes", "No"]

expect read_choices(
  each("", "Yes", "Yes\nyes", "Yes\nSomething Else", "1\n2\n3\n4\n5\n6\n7\n8\n9")
) fails _

expect read_choices("Yes\n{"o".repeat(41)}") fails _

const leave_out_couldnt = "Leave out “Couldn't answer”, which staff can record for every question."

const leave_out_rather_not =
  "Leave out “Would rather not say”, which staff can record for every question."

expect read_choices(
  "Yes\n{each("Couldn't answer", "COULDN’T ANSWER\u{A0}", "couldn‘t answer")}"
) fails e and e.message == leave_out_couldnt

// The refusal names whichever comes first.
expect read_choices("Couldn't answer\nWould rather not say") fails e
  and e.message == leave_out_couldnt

expect read_choices("Would rather not say\nCouldn't answer") fails e
  and e.message == leave_out_rather_not

expect read_choices("Couldn’t answer the door\nRather not say")
  == ["Couldn’t answer the door", "Rather not say"]

test "a new question can't have an outcome as a choice, and the typing stays" with test_tabs {
  play(() => {
    manager = signed_in("admin")
    tab = manager.open_tab("/questions")
    tab.click("Add a question")
    tab.type("Heading on the sheet", "Church")
    tab.type("What to ask", "How often do you go to church?")
    for (third, refusal) in [
      (" would rather not SAY ", leave_out_rather_not),
      ("Couldn’t answer", leave_out_couldnt),
    ] {
      tab.type("Choices, one on each line", "Every week\nNow and then\n{third}")
      tab.click("Add")
      expect tab.is_visible(refusal)
      expect tab.value("Heading on the sheet") == "Church"
      expect tab.value("Choices, one on each line") == "Every week\nNow and then\n{third}"
      expect manager.send(Server.questions.list()).size == 18
    }

    tab.type("Choices, one on each line", "Every week\nNow and then\nI'd rather not go")
    tab.click("Add")
    expect tab.is_visible("Every week · Now and then · I'd rather not go")
  })
}

test "a manager adds a question, which takes its place in the day" with test_tabs {
  play(() => {
    tab = signed_in("admin").open_tab("/questions")
    tab.click("Add a question")
    tab.type("Heading on the sheet", "waking")
    tab.type("What to ask", "Would you like a paper?")
    tab.type("Choices, one on each line", "Yes")
    tab.click("Add")
    expect tab.is_visible("A question called “waking” is already being asked.")
    tab.type("Heading on the sheet", "Newspaper")
    tab.click("Add")
    expect tab.is_visible("Give 2 to 8 choices, of up to 40 characters each.")
    tab.type("Choices, one on each line", "Yes\nNo")
    tab.click("Add")
    expect tab.texts(css(".asked b"))[3..6] == ["Getting dressed", "Newspaper", "Company at meals"]
    expect tab.is_visible("Residents and their relatives get the same 19.")
  })
}

test "a retired question stays retired through a restart, until it's restored" with test_tabs {
  play(() => {
    tab = signed_in("admin").open_tab("/questions")
    tab.click("Retire Waking")
    tab.click("Retire it")
    kill()
    start([])
    tab.reload()
    expect tab.texts(css(".retired b")) == ["Waking"] and tab.count(css(".asked li")) == 17
    expect tab.is_visible("Residents and their relatives get the same 17.")
    tab.click("Restore Waking")
    expect tab.count(css(".retired li")) == 0 and tab.count(css(".asked li")) == 18
  })
}

test "Retire asks first, and says how many answers will leave the sheets" with test_tabs {
  play(() => {
    (manager, edith, ann) = edith_and_ann()
    [walter, alma, gone] =
      ["Walter", "Alma", "Gone"].map(name => admitted(manager, name)) else never
    for id in [copy edith, copy edith, copy walter, copy alma, copy gone] {
      record_answer(manager, id, treats, "Fruit")
    }

    strike_answer(manager, alma, treats)
    manager.send(Server.residents.set_has_left(gone, true))
    record_answer(manager, walter, music, "Hymns")
    give_guess(ann, edith, waking, "After 9")

    tab = manager.open_tab("/questions")
    for (heading, warning) in [
      ("Treats", "2 residents' answers will leave their sheets."),
      ("Music", "1 resident's answer will leave their sheet."),
      ("Waking", "No resident's answer will leave their sheet."),
    ] {
      tab.click("Retire {heading}")
      expect tab.texts(css("dialog p"))[0].starts_with(warning)
      tab.click("Cancel")
    }

    expect not manager.send(Server.questions.list()).any(it => it.is_retired)
  })
}

test "a carer can read the questions, but not change them" with test_tabs {
  play(() => {
    (cara, _) = invited("cara", :carer)
    tab = cara.open_tab("/questions")
    expect tab.count(css(".asked li")) == 18 and tab.count(css("main button")) == 0
    expect cara.send(Server.questions.set_retired(waking, true)) fails e
      and e.message == "Only a manager can do that."
    expect cara.send(Server.questions.add(:meals, "Salt", "Any salt?", "Yes\nNo")) fails e
      and e.message == "Only a manager can do that."
  })
}

// ## Rewording

const wake_up = "When do you like to wake up?"
const get_up = "What time do you like to get up?"

test "a reworded question keeps its answers and guesses, and the history says what was asked"
    with test_tabs {
  play(() => {
    (manager, edith, ann) = edith_and_ann()
    give_guess(ann, edith, waking, "Before 7")
    record_answer(manager, edith, waking, "Before 7")
    reword_question(manager, waking, "Getting up", get_up)
    restarts = each(false, true)
    if restarts {
      kill()
      start([])
    }

    tab = manager.open_tab("/residents/{edith}")
    expect tab.texts(css(".line :is(dt, b, .badge)"))[..3]
      == ["Getting up", "Before 7", "Own answer"]
    tab.click("Rounds")
    expect tab.texts(css("main hgroup > *")) == ["Getting up, for everyone", get_up]

    form = ann.open_tab("/forms/{edith}")
    expect form.texts(css("h3"))[0] == get_up
      and form.is_visible("1 of 1 matched their own answers")
    expect form_line(ann, edith, waking).is_final

    tab.visit("/residents/{edith}/ask?question={waking}")
    expect tab.texts(css("legend, .history :is(b, .asked-as)"))
      == [get_up, "Before 7", "Asked as: {wake_up}"]
    tab.click("After 9")
    tab.click("Save and go on")
    if restarts {
      kill()
      start([])
    }

    tab.click("Getting up, answered")
    expect tab.texts(css(".history :is(b, .asked-as)"))
      == ["After 9", "Before 7", "Asked as: {wake_up}"]
  })
}

test "an answer says what was asked just when that isn't today's wording, even if it's struck out" {
  play(() => {
    (manager, edith, _) = edith_and_ann()
    record_answer(manager, edith, waking, "Before 7")
    reword_question(manager, waking, "Getting up", wake_up)
    expect prompt(manager, edith, waking).history.map(it => it.asked_as) == [none]

    reword_question(manager, waking, "Getting up", get_up)
    record_answer(manager, edith, waking, "After 9")
    strike_answer(manager, edith, waking)
    reword_question(manager, waking, "Getting up", "When?")
    expect prompt(manager, edith, waking).history.map(it => it.asked_as else "")
      == [get_up, wake_up]
    reword_question(manager, waking, "Getting up", wake_up)
    expect prompt(manager, edith, waking).history.map(it => it.asked_as else "") == [get_up, ""]
  })
}

test "rewording doesn't change when to ask again" {
  play(() => {
    (manager, edith, _) = edith_and_ann()
    record_answer(manager, edith, waking, "Before 7")
    wait(24h * 90 - 1h)
    reword_question(signed_in("admin"), waking, "Getting up", get_up)
    expect prompt(signed_in("admin"), edith, waking).timing is :waiting
    wait(1h)
    expect prompt(signed_in("admin"), edith, waking).timing is :ask_again
  })
}

test "a rewording that's refused changes nothing" {
  play(() => {
    (manager, (cara, _)) = (signed_in("admin"), invited("cara", :carer))
    manager.send(Server.questions.set_retired(music, true))

    // Treats is reworded and then put back, which still counts.
    for heading in ["Sweets", "Treats"] {
      reword_question(
        manager,
        treats,
        Heading.of(heading) else never,
        "What's your idea of a treat?",
      )
    }

    before = manager.send(Server.questions.list())
    expect reword_question(cara, waking, "Getting up", get_up) fails e
      and e.message == "Only a manager can do that."
    expect reword_question(manager, waking, " breakfast ", get_up) fails e
      and e.message == "A question called “ breakfast ” is already being asked."
    expect reword_question(manager, music, "Tunes", "Any tunes?") fails e
      and e.message == "The home has stopped asking that question."
    expect manager.send(Server.questions.reword(treats, Seen.of(0), "Cake", "Cake?")) fails e
      and e.code == "changed_elsewhere"
    expect manager.send(Server.questions.reword(99, Seen.of(0), "Cake", "Cake?")) fails e
      and e.kind is :not_found
    expect manager.send(Server.questions.list()) == before
  })
}

test "a question may keep its own heading, or take a retired one's, which then can't come back" {
  play(() => {
    manager = signed_in("admin")
    manager.send(Server.questions.set_retired(music, true))
    heading: Heading = each("Waking", "WAKING", "Music")
    reword_question(manager, waking, heading, get_up)
    first = manager.send(Server.questions.list())[0]
    expect (first.id, first.heading, first.wording) == (waking, heading, get_up)
    expect (manager.post_call(Server.questions.set_retired(music, false)).status() == 200)
      == (heading != "Music")
  })
}

test "of three managers who reword a question at once, one is saved" {
  play(() => {
    managers = ["mo", "ned", "oz"].map(name => invited(name, :manager).0)
    simulate(only: [], () => {
      wordings: [Wording] = ["One?", "Two?", "Three?"]
      statuses = tasks.map_index(3, i => {
        managers[i].post_call(Server.questions.reword(waking, Seen.of(0), "Waking", wordings[i]))
          .status()
      })

      expect statuses.count(status => status == 200) == 1
      winner = statuses.find(200) else never
      expect managers[0].send(Server.questions.list())[0].wording == wordings[winner]
    })
  })
}

test "a manager rewords a question in a dialog, within the limits for adding one" with test_tabs {
  play(() => {
    manager = signed_in("admin")
    manager.send(Server.questions.set_retired(music, true))
    before = manager.send(Server.questions.list())
    tab = manager.open_tab("/questions")
    expect tab.is_visible("Restore Music") and not tab.is_visible("Reword Music")
    tab.click("Reword Waking")
    expect tab.has_text(css("dialog"), "This is only for asking the same thing more clearly")
    expect (tab.value("Heading on the sheet"), tab.value("What to ask")) == ("Waking", wake_up)

    for (heading, wording, refusal) in [
      ("breakfast", get_up, "A question called “breakfast” is already being asked."),
      ("o".repeat(41), get_up, "Enter a heading of up to 40 characters."),
      ("Waking", " ", "Enter a question of up to 200 characters."),
      ("Waking", "o".repeat(201), "Enter a question of up to 200 characters."),
    ] {
      tab.type("Heading on the sheet", heading)
      tab.type("What to ask", wording)
      tab.click("Save")
      expect tab.is_visible(refusal) and manager.send(Server.questions.list()) == before
    }

    tab.type("What to ask", get_up)
    tab.set_network(each(:ok, :lost_reply(1), :repeat(5s)))
    tab.click("Save")
    wait(45s)
    expect tab.count(css("dialog[open]")) == 0
    expect tab.texts(css(".asked :is(span, small)"))[..2]
      == ["Waking · {get_up}", "Before 7 · Between 7 and 8 · Between 8 and 9 · After 9"]
  })
}

test "a dialog that was opened before someone else's rewording is refused, and keeps its typing"
    with test_tabs {
  play(() => {
    (manager, (mo, _)) = (signed_in("admin"), invited("mo", :manager))
    tab = manager.open_tab("/questions")
    tab.click("Reword Waking")
    had_begun = each(true, false)
    if had_begun { tab.type("What to ask", "When do you rise?") }
    reword_question(mo, waking, "Getting up", get_up)
    wait(each(0s, 15s))
    if not had_begun { tab.type("What to ask", "When do you rise?") }
    for _ in 0..2 {
      tab.click("Save")
      wait(2s)
      expect tab.has_text(
        css("dialog"),
        "Someone else has just reworded this as “Getting up · {get_up}”.",
      )
      expect tab.value("What to ask") == "When do you rise?"
      expect mo.send(Server.questions.list())[0].wording == get_up
    }

    tab.click("Cancel")
    tab.click("Reword Getting up")
    expect tab.value("What to ask") == get_up
    tab.type("What to ask", "When do you rise?")
    tab.click("Save")
    expect tab.texts(css(".asked span"))[0] == "Getting up · When do you rise?"
  })
}

test "a long earlier wording is shown whole on a phone" with test_tabs {
  play(() => {
    (manager, edith, _) = edith_and_ann()
    reword_question(manager, waking, "Waking", Wording.of("When, oh? ".repeat(20)) else never)
    record_answer(manager, edith, waking, "Before 7")
    reword_question(manager, waking, "Waking", get_up)
    tab = manager.open_tab("/residents/{edith}/ask?question={waking}")
    tab.resize(390, 800)
    expect tab.bounding_box(css(".asked-as")).height > 50.0
    expect not tab.overflows_horizontally(css(".asked-as"))
  })
}
