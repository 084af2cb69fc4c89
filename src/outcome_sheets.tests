// What an outcome does to sheets, rounds and the Family tab.
import test_tabs { css }
import server/scenarios { wait }
import ./guesses
import ./helpers {
  admitted, after_a_poor_morning, bedtime, breakfast, dressing, edith_and_ann, give_guess, invited,
  marsh_family, music, personal_care, record_answer, record_outcome, sheet_line, strike_answer,
  strike_outcome, told, whole_round,
}
import ./main { play }
import ./questions
import ./standings

with scenarios, test_tabs

const declined = "Would rather not say"
const could_not = "Couldn't answer on Mar 1, 2027"
const by_ann = "Ann (Daughter), 2 of 2 matched, early days"

test "after Couldn't answer, a line is still guessed or not known, with a note" {
  play(() => {
    (manager, edith, _) = after_a_poor_morning()
    tab = manager.open_tab("/residents/{edith}")
    expect sheet_line(tab, breakfast) == ["Toast", "Guess", by_ann, could_not]
    expect sheet_line(tab, dressing) == ["Not known yet", could_not]
    expect sheet_line(tab, music) == ["Hymns", "Guess", by_ann]
    expect tab.texts(css(".legend span"))
      == ["2 in Edith's own words", "2 guessed by family", "14 not known"]

    tab.visit("/rounds?question={breakfast}")
    expect whole_round(tab) == ["Toast (1)", "Edith", "Toast", "Guess", by_ann, could_not]
    tab.visit("/")
    expect tab.texts(css(".progress small")) == ["2 own, 2 guessed, 14 not known"]
  })
}

test "no guess is borrowed while a resident would rather not say" {
  play(() => {
    (manager, edith, ann) = after_a_poor_morning()
    give_guess(ann, edith, personal_care, "A man")
    record_outcome(manager, edith, personal_care, :rather_not_say)
    tab = manager.open_tab("/rounds?question={personal_care}")
    expect whole_round(tab) == ["Would rather not say (1)", "Edith", told]
      and not tab.screen().contains("A man")
    tab.visit("/residents/{edith}/family")
    expect tab.texts(css("tbody tr:last-child td")) == ["Personal care", declined, "A man", "–"]
    tab.visit("/")
    expect tab.texts(css(".progress small"))
      == ["2 own, 1 would rather not say, 2 guessed, 13 not known"]

    tab.visit("/residents/{edith}")
    expect sheet_line(tab, personal_care) == [declined, told] and not tab.screen().contains("A man")
    expect tab.texts(css(".legend span"))
      == ["2 in Edith's own words", "1 would rather not say", "2 guessed by family", "13 not known"]
    expect [".is-declined", "span"].map(it => tab.count(css(".tally {it}"))) == [1, 18]

    record_outcome(manager, edith, personal_care, :could_not_answer)
    tab.reload()
    expect sheet_line(tab, personal_care) == [declined, told, could_not]
    record_answer(manager, edith, personal_care, "A woman")
    tab.reload()
    expect sheet_line(tab, personal_care) == ["A woman", "Own answer", told]
    expect manager.send(Server.standings.of_resident(edith)).relatives[0].score.summary()
      == "2 of 3 matched"
    strike_answer(manager, edith, personal_care)
    tab.reload()
    expect sheet_line(tab, personal_care) == [declined, told, could_not]
    strike_outcome(manager, edith, personal_care, 0)
    tab.reload()
    expect sheet_line(tab, personal_care) == ["A man", "Guess", by_ann, could_not]
  })
}

test "an answer stays on the sheet, and stays shared, after a later Would rather not say" {
  play(() => {
    (manager, edith, ann) = edith_and_ann()
    record_answer(manager, edith, music, "Hymns", "My wedding had Jerusalem", shares_words: true)
    give_guess(ann, edith, music, "Hymns")
    form = ann.send(Server.guesses.form(edith))
    record_outcome(manager, edith, music, :rather_not_say)
    expect ann.send(Server.guesses.form(edith)) == form
    expect manager.send(Server.questions.answer_count(music)) == 1

    note = "Would rather not say on Mar 1, 2027"
    tab = manager.open_tab("/rounds?question={music}")
    expect whole_round(tab) == ["Hymns (1)", "Edith Marsh", "“My wedding had Jerusalem”", note]
    tab.visit("/residents/{edith}/family")
    expect tab.texts(css("tbody td")) == ["Music", "Hymns", "Hymns (matched)"]
    tab.visit("/residents/{edith}")
    expect sheet_line(tab, music)
      == ["Hymns", "Own answer", "“My wedding had Jerusalem”", told, note]

    strike_answer(manager, edith, music)
    tab.reload()
    expect sheet_line(tab, music) == [declined, told]
    expect manager.send(Server.questions.answer_count(music)) == 0
    expect ann.open_tab("/forms/{edith}")
      .is_visible("The answer recorded for Edith was struck out. Your guess stays final.")
  })
}

test "a sheet says who was told the latest Would rather not say that stands" {
  play(() => {
    (manager, edith, _) = edith_and_ann()
    record_outcome(manager, edith, music, :rather_not_say)
    wait(48h)
    (cara, _) = invited("cara", :carer)
    record_outcome(cara, edith, music, :rather_not_say)
    tab = cara.open_tab("/residents/{edith}")
    expect sheet_line(tab, music) == [declined, "Told to cara on Mar 3, 2027"]
    strike_outcome(cara, edith, music, 1)
    tab.reload()
    expect sheet_line(tab, music) == [declined, told]
  })
}

test "a round has Would rather not say after Something else, on screen and on paper" {
  play(() => {
    (manager, _) = marsh_family()
    record_answer(manager, admitted(manager, "Walter"), bedtime, none, "After the news.")
    (alma, fred) = (admitted(manager, "Alma"), admitted(manager, "Fred"))
    record_outcome(manager, alma, bedtime, :rather_not_say)
    for id in [alma, fred] { record_outcome(manager, id, bedtime, :could_not_answer) }

    tab = manager.open_tab("/rounds?question={bedtime}")
    is_printing = each(false, true)
    tab.set_printing(is_printing)
    words: List<Text> = if is_printing {
      ["Private words not printed"]
    } else {
      ["“After the news.”", "Private"]
    }

    expect whole_round(tab)
      == ["Something else (1)", "Walter"] + words + [
        "Would rather not say (1)",
        "Alma",
        told,
        could_not,
        "Ask first (1)",
        "Edith Marsh",
        "Equally accurate relatives disagree",
        "Before 8",
        "Guess",
        "Ann (Daughter), 2 of 4 matched, early days",
        "After 10",
        "Guess",
        "Bo (Son), 1 of 2 matched, early days",
        "Not known yet (1)",
        "Fred",
        could_not,
      ]
    tab.click("Alma")
    expect sheet_line(tab, bedtime) == [declined, told, could_not]
  })
}
