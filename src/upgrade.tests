// test/before_outcomes is a data folder that the release before outcomes wrote, in a scene. It has
// `marsh_family`, and then these steps:
// - Edith answers Washing with "A bath", and keeps "I'm frightened of the shower" private.
// - An answer for Bedtime is struck out, so the guesses at that are final.
// - One for Personal care is struck out, and only then does Ann guess "A man".
// - Ten days later, Edith answers Breakfast again.
import test_tabs { css }
import server/scenarios { day, kill, start, wait, write_file }
import ./account { signed_in }
import ./answers { record_no_answer }
import ./guesses
import ./main { play }
import ./questions { bedtime, breakfast, company, first_drink, personal_care, waking, washing }
import ./sheets
import ./standings

const log_start: [u8] = embed "../test/before_outcomes/state.0"
const log: [u8] = embed "../test/before_outcomes/state.1"
const log_end: [u8] = embed "../test/before_outcomes/state.end"

test "a home that was saved before there were outcomes opens as it was" with scenarios, test_tabs {
  play(() => {
    kill()
    write_file("data/state.0", log_start)
    write_file("data/state.1", log)
    write_file("data/state.end", log_end)
    wait(day * 91)
    start([])

    (manager, ann) = (signed_in("admin"), signed_in("ann"))
    edith = ann.send(Server.guesses.my_residents())[0]
    sheet = manager.send(Server.sheets.sheet(edith))
    expect (sheet.tally.own, sheet.tally.guessed, sheet.tally.unknown) == (5, 4, 9)
    expect sheet.lines.all(line => line.note is none)
    expect sheet.lines.filter(line => line.should_ask_again).map(line => line.question.id)
      == [waking, first_drink, company, washing]
    expect manager.send(Server.standings.of_resident(edith)).relatives.map(it => it.score.summary())
      == ["1 of 1 matched", "2 of 3 matched", "3 of 5 matched", "nothing to compare yet"]
    expect ann.send(Server.guesses.form(edith)).lines
        .filter(line => line.is_final)
        .map(line => line.question.id)
      == [waking, first_drink, breakfast, company, washing, bedtime]

    record_no_answer(manager, edith, washing, :could_not_answer)
    tab = manager.open_tab("/residents/{edith}/ask?question={washing}")
    expect tab.screen().contains("frightened")
    tab.set_printing(true)
    expect tab.texts(css(".history b")) == ["Couldn't answer", "A bath"]
    expect not tab.screen().contains("frightened")
    tab.visit("/rounds?question={washing}")
    expect tab.screen().contains("This copy is from May 31, 2027.")
  })
}
