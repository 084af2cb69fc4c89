import test_tabs { css, role }
import server/scenarios { kill, start, wait }
import ./helpers {
  admitted, as_drink, first_drink, invited, prompt, record_answer, reword_question, signed_in,
  strike_answer, treats, waking,
}
import ./main { play }
import ./residents

with scenarios

fn past_answers(asked: Prompt) -> List<ShownAnswer> {
  asked.history.map(it => if it.entry is :answer(answer) {
    answer
  } else {
    panic("it's an outcome")
  })
}

test "the latest answer stands, and striking it out brings back the one before" {
  play(() => {
    ((cara, _), (dev, _)) = (invited("cara", :carer), invited("dev", :carer))
    edith = admitted(cara, "Edith")
    record_answer(cara, edith, first_drink, "Tea")
    record_answer(dev, edith, first_drink, "Coffee")
    expect prompt(cara, edith, first_drink).current?.reply.choice == "Coffee"

    strike_answer(cara, edith, first_drink)
    drink = prompt(cara, edith, first_drink)
    expect drink.current?.reply.choice == "Tea"
    expect past_answers(drink).map(it => (it.reply.label(), it.recorded_by, it.struck_by else ""))
      == [("Coffee", "dev", "cara"), ("Tea", "cara", "")]

    strike_answer(cara, edith, first_drink)
    expect prompt(cara, edith, first_drink).current is none
    expect strike_answer(cara, edith, first_drink) fails e
      and e.message == "There's no answer to strike out."
  })
}

test "an answer has to fit a question that's being asked, of a resident who lives here" {
  play(() => {
    manager = signed_in("admin")
    edith = admitted(manager, "Edith")
    expect record_answer(manager, edith, waking, "Tea") fails e and e.field == "choice"
    expect record_answer(manager, edith, waking, none, " ") fails e and e.field == "words"

    tea = Reply { choice: "Tea" }
    expect manager.send(
      Server.answers.record(edith, 99, Seen.of(0), as_drink(), tea, false)
    ) fails e and e.kind is :not_found
    manager.send(Server.questions.set_retired(first_drink, true))
    expect manager.send(
      Server.answers.record(edith, first_drink, Seen.of(0), as_drink(), tea, false)
    ) fails e and e.message == "The home has stopped asking that question."

    record_answer(manager, edith, waking, "After 9")
    manager.send(Server.residents.set_has_left(edith, true))
    expect record_answer(manager, edith, waking, "Before 7") fails e
      and e.message == "Edith has left the home, so this can't be changed."
    expect strike_answer(manager, edith, waking) fails e and e.kind is :invalid
  })
}

test "a carer can't replace or strike out an answer that they haven't seen" {
  play(() => {
    (cara, _) = invited("cara", :carer)
    edith = admitted(cara, "Edith")
    record_answer(cara, edith, first_drink, "Tea")
    record_answer(cara, edith, first_drink, "Coffee")
    seen = Seen.of(prompt(cara, edith, first_drink).revision)
    strike_answer(signed_in("admin"), edith, first_drink)

    juice = Reply { choice: "Juice" }
    expect cara.send(Server.answers.strike_out(edith, first_drink, seen)) fails e
      and e.code == "changed_elsewhere"
    expect cara.send(
      Server.answers.record(edith, first_drink, seen, as_drink(), juice, false)
    ) fails e and e.code == "changed_elsewhere"
  })
}

test "an answer is recorded once, even if it's sent again after the server is killed" {
  play(() => {
    (cara, _) = invited("cara", :carer)
    edith = admitted(cara, "Edith")
    same_call = cara.with_header("idempotency-key", "k1")
    tea = Server.answers.record(
      edith,
      first_drink,
      Seen.of(0),
      as_drink(),
      Reply { choice: "Tea" },
      false,
    )
    same_call.send(tea)
    kill()
    start([])
    same_call.send(tea)
    expect prompt(cara, edith, first_drink).history.size == 1
  })
}

test "an answer is due to be asked again after 90 days" {
  play(() => {
    edith = admitted(signed_in("admin"), "Edith")
    record_answer(signed_in("admin"), edith, first_drink, "Tea")
    wait(24h * 90 - 1h)
    expect prompt(signed_in("admin"), edith, first_drink).timing is :waiting
    wait(1h)
    expect prompt(signed_in("admin"), edith, first_drink).timing is :ask_again
  })
}

// ## Through the page

test "a carer goes through the questions that are still to ask" with test_tabs {
  play(() => {
    (cara, _) = invited("cara", :carer)
    edith = admitted(cara, "Edith")
    record_answer(cara, edith, first_drink, "Tea")
    tab = cara.open_tab("/residents/{edith}/ask")
    expect tab.texts(css("legend")) == ["When do you like to wake up?"]
    tab.click("Before 7")
    tab.type("In Edith's own words", "Up with the lark.")
    tab.click("Save and go on")
    expect tab.texts(css("legend")) == ["What do you like for breakfast?"]
    expect tab.value("In Edith's own words") == "" and tab.is_visible("2 of 18 answered")

    tab.click("Something else")
    tab.click("Save and go on")
    expect tab.is_visible("Pick one of the choices, or write what it is instead.")
    tab.type("In Edith's own words", "A kipper.")
    tab.click("Save and go on")
    tab.click("Skip for now")
    expect tab.texts(css("legend")) == ["Who do you like to eat with?"]
    expect tab.is_visible("3 of 18 answered")

    tab.click("Waking, answered")
    expect tab.texts(css(".history b")) == ["Before 7"] and tab.is_visible("“Up with the lark.”")
    expect tab.is_visible("Told to cara on Mar 1, 2027")
    tab.click("Strike out")
    tab.click("Strike it out")
    expect tab.is_visible("Told to cara on Mar 1, 2027 · Struck out by cara")
    expect tab.is_visible("2 of 18 answered")
  })
}

test "an entry for the last question opens the sheet, though earlier ones are due" with test_tabs {
  play(() => {
    manager = signed_in("admin")
    fred = admitted(manager, "Fred")
    tab = manager.open_tab("/residents/{fred}/ask")
    tab.click("Light at night, not answered")
    for label in each<List<Text>>(["Fully dark", "Save and go on"], ["Couldn't answer"]) {
      tab.click(label)
    }

    expect tab.address() == "/residents/{fred}" and tab.count(css(".line")) == 18
    expect manager.send(Server.answers.interview(fred)).count(it => it.timing.is_due()) == 17
  })
}

test "an old link to a retired question has no form" with test_tabs {
  play(() => {
    manager = signed_in("admin")
    fred = admitted(manager, "Fred")
    manager.send(Server.questions.set_retired(treats, true))
    tab = manager.open_tab("/residents/{fred}/ask?question={treats}")
    expect tab.is_visible("That question isn't being asked. Pick another from the list.")
    expect tab.count(css("main form")) == 0
  })
}

test "a resident's words can be 500 characters, however many bytes those take" with test_tabs {
  play(() => {
    manager = signed_in("admin")
    edith = admitted(manager, "Edith")
    tab = manager.open_tab("/residents/{edith}/ask")
    tab.click("Before 7")
    tab.type("In Edith's own words", "é".repeat(501))
    tab.click("Save and go on")
    expect tab.is_visible("Keep this to 500 characters.")
    expect prompt(manager, edith, waking).history.is_empty()

    tab.type("In Edith's own words", "é".repeat(500))
    tab.click("Save and go on")
    expect prompt(manager, edith, waking).current?.reply.words == "é".repeat(500)
  })
}

test "of two carers who record at once, the second is stopped and keeps their typing"
    with test_tabs {
  play(() => {
    ((cara, _), (dev, _)) = (invited("cara", :carer), invited("dev", :carer))
    edith = admitted(cara, "Edith")
    (slow, quick) =
      (cara.open_tab("/residents/{edith}/ask"), dev.open_tab("/residents/{edith}/ask"))
    slow.click("After 9")
    slow.type("In Edith's own words", "Let me lie in.")
    slow.set_network(:late_request(2s))
    slow.click("Save and go on")
    quick.click("Before 7")
    quick.click("Save and go on")
    wait(10s)
    expect slow.has_text(css("body"), "Someone else has just changed this answer.")
    expect slow.texts(css(".history b")) == ["Before 7"]

    slow.set_network(:ok)
    slow.click("Save and go on")
    expect prompt(cara, edith, waking).current?.reply.words == "Let me lie in."
  })
}

test "an answer is saved once, whatever the network does" with test_tabs {
  play(() => {
    (cara, _) = invited("cara", :carer)
    edith = admitted(cara, "Edith")
    tab = cara.open_tab("/residents/{edith}/ask")
    tab.click("After 9")
    tab.set_network(each(:lost_request(1), :lost_reply(1), :repeat(5s)))
    tab.click("Save and go on")
    wait(45s)
    expect prompt(cara, edith, waking).history.size == 1
    expect tab.texts(css("legend")) == ["What would you like to drink first thing?"]
  })
}

test "an old answer is asked first, and can be confirmed as it stands" with test_tabs {
  play(() => {
    edith = admitted(signed_in("admin"), "Edith")
    record_answer(signed_in("admin"), edith, waking, "After 9", "Let me lie in.")
    wait(24h * 91)
    tab = signed_in("admin").open_tab("/residents/{edith}/ask")
    expect tab.is_enabled("Waking, ask again")
    tab.click("Asked again, still the same")
    expect tab.is_enabled("Waking, answered") and tab.is_visible("Told to Manager on May 31, 2027")
    expect tab.texts(css(".history .words")) == ["“Let me lie in.”", "“Let me lie in.”"]
  })
}

test "staff see that words are no longer shared, and confirming them doesn't share them again"
    with test_tabs {
  play(() => {
    edith = admitted(signed_in("admin"), "Edith")
    record_answer(signed_in("admin"), edith, waking, "After 9", "Ann wakes me.", shares_words: true)
    wait(24h * 91)
    manager = signed_in("admin")
    tab = manager.open_tab("/residents/{edith}/ask")
    expect tab.is_visible("Told to Manager on Mar 1, 2027 · Words shared with family")

    record_answer(manager, edith, waking, "Before 7")
    strike_answer(manager, edith, waking)
    tab.reload()
    expect tab.is_visible("Told to Manager on Mar 1, 2027 · Words no longer shared")
    tab.click("Asked again, still the same")
    expect past_answers(prompt(manager, edith, waking)).map(it => it.shares_words)
      == [false, false, true]
  })
}

test "a resident's words aren't lost by a look at the sheet, or at another question"
    with test_tabs {
  play(() => {
    manager = signed_in("admin")
    tab = manager.open_tab("/residents/{admitted(manager, "Edith")}/ask")
    tab.type("In Edith's own words", "Let me lie in.")
    (away, back) = each(("Sheet", "Ask"), ("Music, not answered", "Waking, not answered"))
    tab.click(away)
    tab.click(if tab.is_visible("Go back to it") { "Go back to it" } else { back })
    expect tab.value("In Edith's own words") == "Let me lie in."
  })
}

test "words typed for one question never turn up under another, or another resident"
    with test_tabs {
  play(() => {
    manager = signed_in("admin")
    (edith, walter) = (admitted(manager, "Edith"), admitted(manager, "Walter"))
    tab = manager.open_tab("/residents/{edith}/ask")
    tab.click("After 9")
    tab.type("In Edith's own words", "Let me lie in.")
    match each(0..3) {
      0 => tab.click("Skip for now")
      1 => tab.visit("/residents/{walter}/ask")
      else => {
        record_answer(manager, edith, waking, "Before 7")
        tab.reload()
      }
    }

    expect tab.value(css("textarea")) == "" and tab.count(css("input:checked")) == 0
  })
}

test "an answer isn't put down to a wording that came after it was asked" with test_tabs {
  play(() => {
    (manager, (cara, _)) = (signed_in("admin"), invited("cara", :carer))
    edith = admitted(cara, "Edith")
    tab = cara.open_tab("/residents/{edith}/ask")
    tab.click("After 9")
    tab.type("In Edith's own words", "Let me lie in.")

    // The new wording either reaches the screen before the press, or the server before the save.
    is_late = each(false, true)
    if is_late {
      tab.set_network(:late_request(2s))
      tab.click("Save and go on")
    }

    reword_question(manager, waking, "Waking", "When do you get up?")
    wait(15s)
    if not is_late { tab.click("Save and go on") }
    expect prompt(cara, edith, waking).history.is_empty()
    expect tab.has_text(
      role(:alert),
      if is_late { "has just been reworded" } else { "has changed" },
    )
    expect tab.texts(css("legend")) == ["When do you get up?"]
    expect tab.is_checked("After 9") and tab.value("In Edith's own words") == "Let me lie in."

    tab.set_network(:ok)
    tab.click("Save and go on")
    expect prompt(cara, edith, waking).current?.reply.words == "Let me lie in."
  })
}
