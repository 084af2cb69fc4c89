// Recording an outcome, and striking one out.
import calls { Seen }
import tasks
import test_tabs { BrowserTab, css, role }
import server/scenarios { anonymous, kill, start, wait }
import ../share/outcomes { OutcomeKind }
import ../share/replies { Reply }
import ./answers
import ./guesses
import ./helpers {
  as_drink, bedtime, edith_and_ann, first_drink, form_line, give_guess, invited, prompt,
  record_answer, record_outcome, reword_question, strike_answer, strike_outcome, take_back_guess,
  waking, washing,
}
import ./main { play }
import ./questions
import ./residents
import ./standings

with scenarios

type Obstacle =
  | relative
  | visitor
  | left
  | retired
  | reworded
  | answer
  | outcome
  | struck_answer
  | struck_outcome

test "an outcome is refused just as an answer would be, and nothing changes" {
  play(() => {
    (manager, edith, ann) = edith_and_ann()
    record_answer(manager, edith, first_drink, "Tea")
    record_outcome(manager, edith, first_drink, :could_not_answer)
    seen = Seen.of(prompt(manager, edith, first_drink).revision)
    var sender = invited("cara", :carer).0
    match each(Obstacle.all) {
      :relative => sender = ann
      :visitor => sender = anonymous()
      :left => manager.send(Server.residents.set_has_left(edith, true))
      :retired => manager.send(Server.questions.set_retired(first_drink, true))
      :reworded => reword_question(manager, first_drink, "First drink", "Any tea?")
      :answer => record_answer(manager, edith, first_drink, "Coffee")
      :outcome => record_outcome(manager, edith, first_drink, :rather_not_say)
      :struck_answer => strike_answer(manager, edith, first_drink)
      :struck_outcome => strike_outcome(manager, edith, first_drink, 0)
    }

    before = scenarios.stored_rows("answers")
    answer =
      Server.answers.record(edith, first_drink, seen, as_drink(), Reply { choice: "Tea" }, false)
    outcome =
      Server.answers.record_outcome(edith, first_drink, seen, as_drink(), each(OutcomeKind.all))
    var refusal = ""
    sender.send(answer) catch e { refusal = e.message }
    expect sender.send(outcome) fails e and e.message == refusal
    expect before.size == 1 and scenarios.stored_rows("answers") == before
  })
}

test "only an outcome that stands is struck out, by staff who have seen every entry" {
  play(() => {
    (manager, edith, ann) = edith_and_ann()
    for kind in OutcomeKind.all { record_outcome(manager, edith, washing, kind) }
    seen = Seen.of(prompt(manager, edith, washing).revision)
    expect ann.send(Server.answers.strike_outcome(edith, washing, seen, 0)) fails e
      and e.kind is :forbidden
    strike_outcome(manager, edith, washing, 0)
    for position in [-1, 0, 2] {
      expect strike_outcome(manager, edith, washing, position) fails e
        and e.message == "There's no such entry to strike out."
    }

    expect strike_answer(manager, edith, washing) fails e
      and e.message == "There's no answer to strike out."
    expect manager.send(Server.answers.strike_outcome(edith, washing, seen, 1)) fails e
      and e.code == "changed_elsewhere"
    manager.send(Server.residents.set_has_left(edith, true))
    expect strike_outcome(manager, edith, washing, 1) fails e
      and e.message == "Edith Marsh has left the home, so this can't be changed."
  })
}

test "of an answer and both outcomes that are sent at once, one is saved" {
  play(() => {
    (manager, edith, _) = edith_and_ann()
    simulate(only: [], () => {
      replies = tasks.map_index(3, i => {
        (seen, tea) = (Seen.of(0), Reply { choice: "Tea" })
        manager.post_call(match OutcomeKind.all.get(i) {
          some(kind) => Server.answers.record_outcome(edith, first_drink, seen, as_drink(), kind)
          none => Server.answers.record(edith, first_drink, seen, as_drink(), tea, false)
        })
      })

      expect replies.count(reply => reply.status() == 200) == 1
      expect replies.count(reply => reply.contains("changed_elsewhere")) == 2
      expect prompt(manager, edith, first_drink).revision == 1
    })
  })
}

test "outcomes leave a relative's form as it was, and their guesses open" {
  play(() => {
    (manager, edith, ann) = edith_and_ann()
    give_guess(ann, edith, washing, "A bath")
    form = ann.send(Server.guesses.form(edith))
    for id in [washing, bedtime] {
      for kind in OutcomeKind.all {
        record_outcome(manager, edith, id, kind)
        expect ann.send(Server.guesses.form(edith)) == form
      }
    }

    strike_outcome(manager, edith, each(washing, bedtime), each(0, 1))
    expect ann.send(Server.guesses.form(edith)) == form

    give_guess(ann, edith, washing, "A shower")
    give_guess(ann, edith, bedtime, "Before 8")
    take_back_guess(ann, edith, bedtime)
    record_answer(manager, edith, washing, "A bath")
    expect form_line(ann, edith, washing).answer?.choice == "A bath"
    expect manager.send(Server.standings.of_resident(edith)).relatives[0].score.summary()
      == "0 of 1 matched"
    expect give_guess(ann, edith, washing, "A bath") fails e
      and e.message == "Edith has answered this question, so your guess can't be changed now."
  })
}

// ## Through the page

const words_field = "In Edith's own words"

fn history(tab: BrowserTab) -> List<Text> { tab.texts(css(".history :is(b, small, button)")) }

test "an outcome is saved once, moves on, and goes in the history with what was asked"
    with test_tabs {
  play(() => {
    (manager, edith, _) = edith_and_ann()
    record_answer(manager, edith, first_drink, "Tea")
    (label, source) = each(
      ("Couldn't answer", "Asked by cara on Mar 1, 2027"),
      ("Would rather not say", "Told to cara on Mar 1, 2027"),
    )
    tab = invited("cara", :carer).0.open_tab("/residents/{edith}/ask")
    tab.set_network(each(:ok, :lost_reply(1), :repeat(5s)))
    tab.click(label)
    wait(45s)
    expect tab.texts(css("legend")) == ["What do you like for breakfast?"]
    tab.set_network(:ok)
    tab.visit("/residents/{edith}/ask?question={waking}")
    expect history(tab) == [label, source, "Strike out"] and tab.is_visible("1 of 18 answered")

    reword_question(manager, waking, "Waking", "When do you get up?")
    reworded: [Text] = [label, "Asked as: When do you like to wake up?", source, "Strike out"]
    tab.reload()
    expect history(tab) == reworded
    kill()
    start([])
    tab.reload()
    expect history(tab) == reworded
  })
}

test "an outcome asks before it discards a choice or words" with test_tabs {
  play(() => {
    (manager, edith, _) = edith_and_ann()
    tab = manager.open_tab("/residents/{edith}/ask?question={first_drink}")
    (picks, words) = each((true, "Two sugars"), (true, ""), (false, "Two sugars"))
    if picks { tab.click("Tea") }
    tab.type(words_field, words)
    label = each(OutcomeKind.all).label
    tab.click(label)
    tab.click("Go back to it")
    expect tab.is_checked("Tea") == picks and tab.value(words_field) == words
    expect prompt(manager, edith, first_drink).history.is_empty()

    tab.click(label)
    tab.click("Discard it")
    expect tab.texts(css("legend")) == ["What do you like for breakfast?"]
    tab.back()
    expect tab.texts(css(".history b")) == [label] and not tab.screen().contains("sugars")
    expect not tab.is_checked("Tea") and tab.value(words_field) == ""
  })
}

test "a colleague's outcome stops a late answer or outcome, and the typing stays" with test_tabs {
  play(() => {
    (manager, edith, _) = edith_and_ann()
    tab = invited("cara", :carer).0.open_tab("/residents/{edith}/ask")
    tab.click("After 9")
    tab.type(words_field, "Let me lie in.")
    presses = each<List<Text>>(["Save and go on"], ["Would rather not say", "Discard it"])

    // Theirs either reaches the screen before the press, or the server before the save.
    is_late = each(false, true)
    if is_late {
      tab.set_network(:late_request(2s))
      for label in presses { tab.click(label) }
    }

    record_outcome(manager, edith, waking, :could_not_answer)
    wait(15s)
    if not is_late {
      for label in presses { tab.click(label) }
    }

    expect tab.has_text(
      role(:alert),
      if is_late { "Someone else has just changed" } else { "has changed" },
    )
    expect prompt(manager, edith, waking).history.size == 1
    expect tab.is_checked("After 9") and tab.value(words_field) == "Let me lie in."
  })
}

test "each outcome can be struck out, and so can the current answer, whatever came after"
    with test_tabs {
  play(() => {
    (manager, edith, _) = edith_and_ann()
    record_answer(manager, edith, waking, "Before 7")
    record_outcome(manager, edith, waking, :could_not_answer)
    record_answer(manager, edith, waking, "After 9")
    record_outcome(manager, edith, waking, :rather_not_say)
    tab = invited("cara", :carer).0.open_tab("/residents/{edith}/ask?question={waking}")
    expect tab.texts(css(".history :is(b, button)")) == [
      "Would rather not say",
      "Strike out",
      "After 9",
      "Strike out",
      "Couldn't answer",
      "Strike out",
      "Before 7",
    ]

    steps: [(Text, List<Text>)] = [
      ("Strike out “Couldn't answer”", ["Couldn't answer"]),
      ("Strike out", ["After 9", "Couldn't answer"]),
      ("Strike out “Would rather not say”", ["Would rather not say", "After 9", "Couldn't answer"]),
    ]
    for (button, struck) in steps {
      tab.click(button)
      tab.click("Strike it out")
      expect tab.texts(css(".struck b")) == struck
    }

    expect tab.is_visible("Asked by Manager on Mar 1, 2027 · Struck out by cara")
    expect tab.count(css(".history button")) == 1
    expect prompt(manager, edith, waking).current?.reply.choice == "Before 7"
  })
}

test "a colleague's entry stops a strike-out that's being confirmed" with test_tabs {
  play(() => {
    (manager, edith, _) = edith_and_ann()
    record_answer(manager, edith, waking, "Before 7")
    record_outcome(manager, edith, waking, :could_not_answer)
    tab = invited("cara", :carer).0.open_tab("/residents/{edith}/ask?question={waking}")
    (button, is_answer) = (each("Strike out", "Strike out “Couldn't answer”"), each(false, true))
    tab.click(button)
    if is_answer {
      record_answer(manager, edith, waking, "After 9")
    } else {
      record_outcome(manager, edith, waking, :rather_not_say)
    }

    // An answer that has been replaced can't be struck out, so its question goes by itself.
    wait(3s)
    if button == "Strike out" and is_answer {
      expect tab.is_visible("This page changed before you could answer “Strike out this answer?”")
    } else {
      tab.click("Strike it out")
      expect tab.screen().contains("has changed")
    }

    expect prompt(manager, edith, waking).revision == 3
  })
}
