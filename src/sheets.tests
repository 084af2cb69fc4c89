import test_tabs { css }
import server/scenarios { TestClient, becomes_true, kill, start, wait }
import ./family
import ./helpers {
  admitted, bedtime, breakfast, company, first_drink, give_guess, guess_all, id_of, invited,
  marsh_family, music, record_answer, related, sheet_line, signed_in, strike_answer, told, treats,
  waking, washing,
}
import ./main { play }
import ./people

with scenarios

test "the sheet has own answers first, then the closest guesses, each labelled" with test_tabs {
  play(() => {
    (manager, edith) = marsh_family()
    kill()
    start([])
    tab = manager.open_tab("/residents/{edith}")
    expect sheet_line(tab, waking)
      == ["Before 7", "Own answer", "“Up with the lark.”", "Private", told]
    expect sheet_line(tab, breakfast) == ["Toast", "Own answer", told]
    expect sheet_line(tab, music)
      == ["Jazz and swing", "Guess", "Cy (Niece), 1 of 1 matched, early days"]
    expect sheet_line(tab, treats) == ["Fruit", "Guess", "Di (Niece), nothing to compare yet"]

    (ann, bo) =
      ("Ann (Daughter), 2 of 4 matched, early days", "Bo (Son), 1 of 2 matched, early days")
    expect sheet_line(tab, washing) == ["A bath", "Guess", ann, bo]
    expect sheet_line(tab, bedtime)
      == ["Equally accurate relatives disagree", "Before 8", "Guess", ann, "After 10", "Guess", bo]

    expect tab.texts(css(".legend span"))
      == ["4 in Edith's own words", "4 guessed by family", "10 not known"]
    expect [".is-own", ".is-guess", "span"].map(it => tab.count(css(".tally {it}"))) == [4, 4, 18]
  })
}

test "an answer replaces a guess on an open sheet, and settles a tie elsewhere" with test_tabs {
  play(() => {
    (manager, edith) = marsh_family()
    tab = manager.open_tab("/residents/{edith}")
    record_answer(manager, edith, music, "Hymns")
    expect becomes_true(15s, () => sheet_line(tab, music) == ["Hymns", "Own answer", told])
    expect sheet_line(tab, bedtime) == ["Before 8", "Guess", "Ann (Daughter), 3 of 5 matched"]

    strike_answer(manager, edith, music)
    expect becomes_true(15s, () => sheet_line(tab, music)[..2] == ["Jazz and swing", "Guess"])
    expect sheet_line(tab, bedtime)[0] == "Equally accurate relatives disagree"
  })
}

test "a removed relative and a retired question stop counting" with test_tabs {
  play(() => {
    (manager, edith) = marsh_family()
    manager.send(Server.family.remove(edith, id_of(manager, "cy")))
    manager.send(Server.questions.set_retired(company, true))
    tab = manager.open_tab("/residents/{edith}")
    expect sheet_line(tab, music)
      == ["Hymns", "Guess", "Ann (Daughter), 2 of 3 matched, early days"]
    expect sheet_line(tab, company).is_empty() and tab.is_visible("3 in Edith's own words")
  })
}

test "two guesses of something else are both shown, and never in quotation marks" with test_tabs {
  play(() => {
    manager = signed_in("admin")
    walter = admitted(manager, "Walter")
    give_guess(related(manager, walter, "Ann"), walter, music, none, "Brass bands")
    give_guess(related(manager, walter, "Bo"), walter, music, none, "Opera")
    tab = manager.open_tab("/residents/{walter}")
    expect tab.texts(css(".guess .note")) == ["Ann adds: Brass bands", "Bo adds: Opera"]
    expect tab.count(css(".guess")) == 2 and tab.count(css(".words")) == 0
  })
}

test "an answer from years ago still outranks every guess" with test_tabs {
  play(() => {
    (_, edith) = marsh_family()
    wait(24h * 800)
    tab = signed_in("admin").open_tab("/residents/{edith}")
    expect sheet_line(tab, breakfast) == ["Toast", "Own answer", "Ask again", told]
  })
}

// Returns Edith's id, her daughter Ann Marsh, and the carer Jane Smith, who recorded Waking. Ann
// matched that and Ben didn't, and they disagree about First drink.
fn ann_is_closer_than_ben() -> (Text, TestClient, TestClient) {
  (jane, _) = invited("Jane Smith", :carer)
  edith = admitted(jane, "Edith")
  record_answer(jane, edith, waking, "Before 7")
  (ann, ben) = (related(jane, edith, "Ann Marsh", "Daughter"), related(jane, edith, "Ben", "Son"))
  guess_all(ann, edith, [(waking, "Before 7"), (first_drink, "Tea")])
  guess_all(ben, edith, [(waking, "After 9"), (first_drink, "Coffee")])
  (edith, ann, jane)
}

test "a disabled relative is still the closest match, and still fills the sheet" with test_tabs {
  play(() => {
    (edith, _, jane) = ann_is_closer_than_ben()
    jane.send(Server.people.set_disabled(id_of(jane, "ann"), true))
    tab = jane.open_tab("/residents/{edith}")
    expect sheet_line(tab, first_drink)
      == ["Tea", "Guess", "Ann Marsh (Daughter), 1 of 1 matched, early days"]
    tab.click("Family")
    expect tab.texts(css(".cards :is(h3, .badge)"))
      == ["Ann Marsh", "Closest match", "Early days", "Can't sign in", "Ben", "Early days"]
  })
}

test "a new name shows beside all that its owner has guessed or recorded" with test_tabs {
  play(() => {
    (edith, ann, jane) = ann_is_closer_than_ben()
    for (person, name) in [(ann, "Ann Pike"), (copy jane, "Jane Cole")] {
      account = person.open_tab("/account")
      account.type("Your name", name)
      account.click("Save name")
    }

    tab = jane.open_tab("/residents/{edith}")
    told_to_jane = "Told to Jane Cole on Mar 1, 2027"
    expect sheet_line(tab, first_drink)
      == ["Tea", "Guess", "Ann Pike (Daughter), 1 of 1 matched, early days"]
    expect sheet_line(tab, waking) == ["Before 7", "Own answer", told_to_jane]
    tab.click("Open Waking")
    expect tab.texts(css(".history small")) == [told_to_jane]
  })
}
