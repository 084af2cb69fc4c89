import test_tabs { css }
import server/scenarios
import ./helpers {
  admitted, bedtime, edith_and_ann, give_guess, marsh_family, music, record_answer, related,
  signed_in,
}
import ./main { play }
import ./residents

with scenarios, test_tabs

test "a round groups those who live here by their preference, and still labels each guess" {
  play(() => {
    (manager, _) = marsh_family()
    for name in ["Walter", "Alma", "Gone"] {
      id = admitted(manager, name)
      record_answer(manager, id, music, "Jazz and swing")
      if name == "Walter" { record_answer(manager, id, bedtime, none, "After the news.") }
      if name == "Gone" { manager.send(Server.residents.set_has_left(id, true)) }
    }

    tab = manager.open_tab("/rounds")
    expect tab.texts(css("h2")) == ["Before 7 (1)", "Not known yet (2)"]

    tab.type("Question", "Music")
    expect tab.texts(css(".round :is(h2, a, .badge)"))
      == ["Jazz and swing (3)", "Alma", "Edith Marsh", "Guess", "Walter"]

    tab.type("Question", "Bedtime")
    expect tab.texts(css("h2")) == ["Something else (1)", "Ask first (1)", "Not known yet (1)"]
    expect tab.texts(css(".guess b")) == ["Before 8", "After 10"]
      and tab.is_visible("“After the news.”")
  })
}

test "relatives who write in the same thing aren't said to disagree" {
  play(() => {
    (manager, edith, ann) = edith_and_ann()
    give_guess(ann, edith, music, none, "Opera")
    give_guess(related(manager, edith, "Bo"), edith, music, none, "Opera")
    tab = manager.open_tab("/rounds?question={music}")
    expect tab.texts(css("h2")) == ["Something else (1)"]

    tab.click("Edith Marsh")
    expect tab.count(css(".disagree")) == 0
    expect tab.texts(css(".guess .note")) == ["Ann adds: Opera", "Bo adds: Opera"]
  })
}

test "a round says so when there's nobody to list, or nothing to ask" {
  play(() => {
    manager = signed_in("admin")
    tab = manager.open_tab("/rounds?question=99")
    expect tab.is_visible("Once residents are added, they'll be listed here.")
    for id in 1..=18 { manager.send(Server.questions.set_retired(id, true)) }
    tab.reload()
    expect tab.is_visible("The home isn't asking any questions at the moment.")
  })
}
