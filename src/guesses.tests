import tasks
import test_tabs { css }
import server/scenarios { anonymous, becomes_true, kill, start, wait }
import ./family
import ./helpers {
  admitted, breakfast, edith_and_ann, first_drink, form_line, give_guess, id_of, music,
  record_answer, related, strike_answer, take_back_guess, waking,
}
import ./main { play }
import ./standings

with scenarios

test "a guess reveals that one answer, to that one relative" {
  play(() => {
    (manager, edith, ann) = edith_and_ann()
    bo = related(manager, edith, "Bo")
    record_answer(manager, edith, first_drink, "Tea")
    record_answer(manager, edith, waking, "After 9")
    expect form_line(ann, edith, first_drink).answer is none

    give_guess(ann, edith, first_drink, "Coffee")
    expect form_line(ann, edith, first_drink).answer == Reply { choice: "Tea" }
    expect form_line(ann, edith, waking).answer is none
    expect form_line(bo, edith, first_drink).answer is none
  })
}

test "family read a resident's words only if the resident agreed" {
  play(() => {
    (manager, edith, ann) = edith_and_ann()
    give_guess(ann, edith, first_drink, "Tea")
    for shares_words in [true, false] {
      record_answer(manager, edith, first_drink, "Tea", "Not how Ann makes it.", shares_words)
      expect form_line(ann, edith, first_drink).answer?.words
        == if shares_words { "Not how Ann makes it." } else { "" }
    }
  })
}

test "words that a resident has stopped sharing stay private if the later answer is struck out" {
  play(() => {
    (manager, edith, ann) = edith_and_ann()
    give_guess(ann, edith, first_drink, "Tea")
    for shares_words in [true, false] {
      record_answer(manager, edith, first_drink, "Tea", "Not how Ann makes it.", shares_words)
    }

    strike_answer(manager, edith, first_drink)
    expect form_line(ann, edith, first_drink).answer == Reply { choice: "Tea" }
  })
}

test "a guess can be changed or taken back until the resident answers" {
  play(() => {
    (_, edith, ann) = edith_and_ann()
    give_guess(ann, edith, first_drink, "Coffee")
    give_guess(ann, edith, first_drink, "Juice")
    expect form_line(ann, edith, first_drink).guess?.choice == "Juice"
    expect ann.send(Server.guesses.take_back(edith, first_drink, Seen.of(none))) fails e
      and e.code == "changed_elsewhere"
    take_back_guess(ann, edith, first_drink)
    expect form_line(ann, edith, first_drink).guess is none
    expect give_guess(ann, edith, first_drink, "Gin") fails e and e.field == "choice"
  })
}

const answered = "Edith has answered this question, so your guess can't be changed now."
const struck_out = "The answer recorded for Edith was struck out. Your guess stays final."

type Trick = nothing | strike_out | rejoin | restore_question

test "no trick lets a relative guess again once they've seen the answer" {
  play(() => {
    (manager, edith, ann) = edith_and_ann()
    give_guess(ann, edith, first_drink, "Coffee")
    record_answer(manager, edith, first_drink, "Tea")
    trick = each(Trick.all)
    match trick {
      :nothing => {}
      :strike_out => strike_answer(manager, edith, first_drink)
      :rejoin => {
        manager.send(Server.family.remove(edith, id_of(manager, "ann")))
        _ = manager.send(Server.family.invite(edith, "Ann", "ann@example.com", "Niece"))
      }
      :restore_question => {
        for is_retired in [true, false] {
          manager.send(Server.questions.set_retired(first_drink, is_retired))
        }
      }
    }

    expect give_guess(ann, edith, first_drink, "Tea") fails e
      and e.message == if trick is :strike_out { struck_out } else { answered }
    expect take_back_guess(ann, edith, first_drink) fails e and e.kind is :invalid
    expect form_line(ann, edith, first_drink).guess?.choice == "Coffee"
  })
}

test "a guess that comes after a strike-out stays open until an answer is recorded" {
  play(() => {
    (manager, edith, ann) = edith_and_ann()
    record_answer(manager, edith, first_drink, "Tea")
    strike_answer(manager, edith, first_drink)
    give_guess(ann, edith, first_drink, "Coffee")
    kill()
    start([])
    give_guess(ann, edith, first_drink, "Juice")
    take_back_guess(ann, edith, first_drink)
    give_guess(ann, edith, first_drink, "Water")
    expect not form_line(ann, edith, first_drink).is_final

    record_answer(manager, edith, first_drink, "Tea")
    expect form_line(ann, edith, first_drink).answer?.choice == "Tea"
    expect manager.send(Server.standings.of_resident(edith)).relatives[0].score.summary()
      == "0 of 1 matched"
    expect give_guess(ann, edith, first_drink, "Tea") fails e and e.message == answered
    strike_answer(manager, edith, first_drink)
    expect take_back_guess(ann, edith, first_drink) fails e and e.message == struck_out
  })
}

test "a first guess that races a strike-out is final if its relative was shown the answer" {
  play(() => {
    (manager, edith, ann) = edith_and_ann()
    record_answer(manager, edith, first_drink, "Tea")
    simulate(only: [], () => {
      saw_answer = tasks.map_index(2, i => {
        if i == 0 {
          strike_answer(manager, edith, first_drink)
          return false
        }

        ann.send(Server.guesses.give(edith, first_drink, Seen.of(none), Reply { choice: "Juice" }))
        form_line(ann, edith, first_drink).answer is not none
      })

      expect not saw_answer[1] or form_line(ann, edith, first_drink).is_final
    })
  })
}

test "of four guesses sent at once at an answered question, one counts" {
  play(() => {
    (manager, edith, ann) = edith_and_ann()
    record_answer(manager, edith, first_drink, "Tea")
    simulate(only: [], () => {
      drinks: [Text] = ["Tea", "Coffee", "Juice", "Water"]
      replies = tasks.map_index(drinks.size, i => {
        ann.post_call(Server.guesses.give(edith, first_drink, Seen.of(none), Reply {
          choice: drinks[i],
        }))
      })

      expect replies.count(reply => reply.status() == 200) == 1
    })
  })
}

type Outsider = other_family | removed | after_leaving | staff

test "nobody but a resident's present family reaches their form" {
  play(() => {
    (manager, edith, ann) = edith_and_ann()
    give_guess(ann, edith, waking, "After 9")
    outsider = match each(Outsider.all) {
      :other_family => related(manager, admitted(manager, "Walter"), "Bo")
      :staff => manager
      :removed => {
        manager.send(Server.family.remove(edith, id_of(manager, "ann")))
        ann
      }
      :after_leaving => {
        manager.send(Server.residents.set_has_left(edith, true))
        ann
      }
    }

    (tea, late) = (Reply { choice: "Tea" }, Reply { choice: "After 9" })
    expect not outsider.send(Server.guesses.my_residents()).has(edith)
    expect outsider.send(Server.guesses.form(edith)) fails e and e.kind is :not_found
    expect outsider.send(Server.guesses.give(edith, first_drink, Seen.of(none), tea)) fails e
      and e.kind is :not_found
    expect outsider.send(Server.guesses.take_back(edith, waking, Seen.of(some(late)))) fails e
      and e.kind is :not_found
    expect anonymous().send(Server.guesses.form(edith)) fails e and e.kind is :signed_out
  })
}

// ## Through the page

test "a relative works down the form, and sees each answer only after guessing" with test_tabs {
  play(() => {
    (manager, edith, ann) = edith_and_ann()
    record_answer(manager, edith, waking, "After 9", "Let me lie in.", shares_words: true)
    record_answer(manager, edith, first_drink, "Tea", "Two sugars.")
    record_answer(manager, edith, music, "Hymns")
    tab = ann.open_tab("/")
    tab.click("Open Edith's form")
    expect tab.count(css(".reveal")) == 0 and tab.texts(css(".figure p")) == ["0 of 18 guessed"]

    for choice in ["After 9", "Coffee", "Toast"] {
      tab.click(choice)
      tab.click("Save my guess")
    }

    expect tab.texts(css(".reveal p"))
      == ["Edith said the same.", "“Let me lie in.”", "Edith said Tea"]
    expect tab.texts(css(".figure p")) == ["3 of 18 guessed", "1 of 2 matched their own answers"]
    expect tab.count(css(".pips span")) == 2 and tab.count(css(".pips .hit")) == 1
    expect not tab.is_visible("Change Waking")
      and tab.is_visible("We don't have Edith's own answer yet.")

    tab.click("Change Breakfast")
    expect tab.is_checked("Toast")
    tab.click("Porridge")
    tab.type("Anything to add?", "With salt")
    tab.click("Save my guess")
    expect tab.texts(css(".guessed"))[2] == "You guessed Porridge · With salt"
    tab.click("Change Breakfast")
    tab.click("Take back")
    tab.click("I don't know")
    expect tab.texts(css("legend")) == ["Who do you like to eat with?"]
    expect tab.is_visible("2 of 18 guessed")
  })
}

test "a form with a guess after a strike-out is just as if nothing had been recorded"
    with test_tabs {
  play(() => {
    (manager, edith, ann) = edith_and_ann()
    other = admitted(manager, "Edith Marsh")
    _ = manager.send(Server.family.invite(other, "Ann", "ann@example.com", "Niece"))
    record_answer(manager, edith, first_drink, "Tea")
    strike_answer(manager, edith, first_drink)
    tabs = [copy edith, copy other].map(id => ann.open_tab("/forms/{id}"))
    for control in [
      "Guess First drink", "Coffee", "Save my guess", "Change First drink", "Juice",
      "Save my guess", "Change First drink", "Take back",
    ] {
      for tab in tabs { tab.click(control) }
      expect tabs[0].screen().lines()[1..] == tabs[1].screen().lines()[1..]
    }

    expect tabs[0].is_visible("0 of 18 guessed")
  })
}

test "a relative whose guess met an answer is told that it was struck out, and a later one isn't"
    with test_tabs {
  play(() => {
    (manager, edith, ann) = edith_and_ann()
    ben = related(manager, edith, "Ben", "Son")
    give_guess(ann, edith, breakfast, "Toast")
    record_answer(manager, edith, breakfast, "Porridge")
    strike_answer(manager, edith, breakfast)
    if each(false, true) {
      manager.send(Server.family.remove(edith, id_of(manager, "ann")))
      _ = manager.send(Server.family.invite(edith, "Ann", "ann@example.com", "Daughter"))
    }

    tab = ann.open_tab("/forms/{edith}")
    expect tab.texts(css(".closed small")) == [struck_out]
      and not tab.is_visible("Change Breakfast")
    expect give_guess(ann, edith, breakfast, "Porridge") fails e and e.message == struck_out

    for choice in ["Cereal", "Toast"] { give_guess(ben, edith, breakfast, choice) }
    bens = ben.open_tab("/forms/{edith}")
    expect bens.texts(css(".closed small")) == ["We don't have Edith's own answer yet."]
    expect bens.is_visible("Change Breakfast") and bens.is_visible("You guessed Toast")
  })
}

test "a guess that isn't saved yet isn't lost by opening another question" with test_tabs {
  play(() => {
    (_, edith, ann) = edith_and_ann()
    tab = ann.open_tab("/forms/{edith}")
    tab.click("After 9")
    tab.type("Anything to add?", "She loves a lie-in.")
    tab.click("Guess Music")
    tab.click(if tab.is_visible("Go back to it") { "Go back to it" } else { "Guess Waking" })
    expect tab.is_checked("After 9") and tab.value("Anything to add?") == "She loves a lie-in."
  })
}

test "a relative who changes a guess just as the resident answers is told why it's too late"
    with test_tabs {
  play(() => {
    (manager, edith, ann) = edith_and_ann()
    give_guess(ann, edith, breakfast, "Toast")
    tab = ann.open_tab("/forms/{edith}")
    tab.click("Change Breakfast")
    tab.click("Porridge")
    tab.set_network(:late_request(2s))
    tab.click("Save my guess")
    record_answer(manager, edith, breakfast, "Porridge")
    wait(10s)
    expect tab.has_text(
      css("body"),
      "Edith has answered this question, so your guess can't be changed now.",
    )
    expect tab.is_visible("You guessed Toast") and tab.is_visible("Edith said Porridge")
  })
}

test "a first guess whose reply is lost isn't mistaken for a second try" with test_tabs {
  play(() => {
    (manager, edith, ann) = edith_and_ann()
    record_answer(manager, edith, waking, "After 9")
    tab = ann.open_tab("/forms/{edith}")
    tab.click("After 9")
    tab.set_network(each(:lost_request(1), :lost_reply(1), :repeat(5s)))
    tab.click("Save my guess")
    wait(45s)
    expect tab.is_visible("Edith said the same.")
      and not tab.has_text(css("body"), "can't be changed")
    expect tab.texts(css("legend")) == ["What would you like to drink first thing?"]
  })
}

test "a relative who is removed loses the form that they have open" with test_tabs {
  play(() => {
    (manager, edith, ann) = edith_and_ann()
    tab = ann.open_tab("/forms/{edith}")
    manager.send(Server.family.remove(edith, id_of(manager, "ann")))
    expect becomes_true(15s, () => tab.has_text(css("body"), "That form isn't open to you."))
    tab.visit("/")
    expect tab.has_text(css("main"), "No form is open to you at the moment.")
  })
}

test "a relative of two residents has a form and a score for each" with test_tabs {
  play(() => {
    (manager, edith, ann) = edith_and_ann()
    walter = admitted(manager, "Walter Pike")
    _ = manager.send(Server.family.invite(walter, "Ann", "ann@example.com", "Niece"))
    for id in [copy edith, copy walter] { record_answer(manager, id, first_drink, "Tea") }
    give_guess(ann, edith, first_drink, "Tea")

    tab = ann.open_tab("/")
    expect tab.texts(css(".cards :is(h2, p)")) == [
      "Edith Marsh", "1 of 18 guessed", "1 of 1 matched their own answers",
      "Walter Pike", "0 of 18 guessed",
    ]
    expect form_line(ann, walter, first_drink).answer is none
  })
}
