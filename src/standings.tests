import test_tabs { css }
import server/scenarios
import ./helpers { breakfast, first_drink, marsh_family, record_answer, waking }
import ./main { play }

with scenarios, test_tabs

test "the family is ranked by its scores, with the guesses behind them" {
  play(() => {
    (manager, edith) = marsh_family()
    tab = manager.open_tab("/residents/{edith}/family")
    expect tab.texts(css(".cards h3")) == ["Cy", "Ann", "Bo", "Di"]
    expect tab.texts(css(".figure p"))
      == ["1 of 1 matched", "2 of 4 matched", "1 of 2 matched", "Nothing to compare yet"]
    expect tab.texts(css(".cards .badge"))
      == ["Closest match", "Early days", "Early days", "Early days"]
    expect tab.texts(css(".figure small"))[1] == "Has guessed 7 of 18 questions"
    expect tab.count(css(".pips span")) == 7 and tab.count(css(".pips .hit")) == 4

    expect tab.texts(css("thead th")) == ["Question", "Edith said", "Cy", "Ann", "Bo", "Di"]
    expect tab.count(css("tbody tr")) == 8
    expect tab.texts(css("tbody td"))[6..12]
      == ["First drink", "Tea", "–", "Tea (matched)", "Coffee (missed)", "–"]
  })
}

test "when a resident changes their mind, scores follow, and no matches is never the closest" {
  play(() => {
    (manager, edith) = marsh_family()
    record_answer(manager, edith, waking, "After 9")
    record_answer(manager, edith, breakfast, "Cereal")
    standings = manager.send(Server.standings.of_resident(edith)).relatives
    expect standings.map(it => (it.name, it.score.summary(), it.is_closest)) == [
      ("Ann", "2 of 4 matched", true),
      ("Bo", "0 of 2 matched", false),
      ("Cy", "0 of 1 matched", false),
      ("Di", "nothing to compare yet", false),
    ]

    record_answer(manager, edith, breakfast, "Toast")
    record_answer(manager, edith, first_drink, "Water")
    expect manager.send(Server.standings.of_resident(edith)).relatives.all(it => not it.is_closest)
  })
}
