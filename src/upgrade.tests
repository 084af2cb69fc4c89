// Opens data folders that earlier releases wrote, each in a scene.
import test_tabs { css }
import server/scenarios { TestClient, checkpoint, day, kill, start, wait, write_file }
import ../share/replies { Reply }
import ./guesses
import ./helpers {
  bedtime, breakfast, company, first_drink, id_of, only_email, record_answer, record_outcome,
  reword_question, signed_in, strike_answer, waking, washing,
}
import ./main { play }
import ./questions
import ./reminders
import ./sheets
import ./standings

// Stops the server, and puts a folder's three files in place of its own.
fn replace_data(log_start: [u8], log: [u8], log_end: [u8]) {
  kill()
  write_file("data/state.0", log_start)
  write_file("data/state.1", log)
  write_file("data/state.end", log_end)
}

// This has `marsh_family`, and then these steps:
// - Edith answers Washing with "A bath", and keeps "I'm frightened of the shower" private.
// - An answer for Bedtime is struck out, so the guesses at that are final.
// - One for Personal care is struck out, and only then does Ann guess "A man".
// - Ten days later, Edith answers Breakfast again.
const before_outcomes_start: [u8] = embed "../test/before_outcomes/state.0"
const before_outcomes: [u8] = embed "../test/before_outcomes/state.1"
const before_outcomes_end: [u8] = embed "../test/before_outcomes/state.end"

test "a home that was saved before there were outcomes opens as it was" with scenarios, test_tabs {
  play(() => {
    replace_data(before_outcomes_start, before_outcomes, before_outcomes_end)
    wait(day * 91)
    start([])

    (manager, ann) = (signed_in("admin"), signed_in("ann"))
    edith = ann.send(Server.guesses.my_residents())[0]
    sheet = manager.send(Server.sheets.sheet(edith))
    expect (sheet.tally.own, sheet.tally.guessed, sheet.tally.unknown) == (5, 4, 9)
    expect sheet.lines.all(line => line.note is none)
    expect sheet.lines.filter(line => line.should_ask_again).map(line => line.question.id)
      == [waking, first_drink, company, washing]
    expect manager.send(Server.standings.of_resident(edith)).relatives.map(it => it.score.summary())
      == ["1 of 1 matched", "2 of 3 matched", "3 of 5 matched", "nothing to compare yet"]
    expect ann.send(Server.guesses.form(edith)).lines
        .filter(line => line.is_final)
        .map(line => line.question.id)
      == [waking, first_drink, breakfast, company, washing, bedtime]

    record_outcome(manager, edith, washing, :could_not_answer)
    tab = manager.open_tab("/residents/{edith}/ask?question={washing}")
    expect tab.screen().contains("frightened")
    tab.set_printing(true)
    expect tab.texts(css(".history b")) == ["Couldn't answer", "A bath"]
    expect not tab.screen().contains("frightened")
    tab.visit("/rounds?question={washing}")
    expect tab.screen().contains("This copy is from May 31, 2027.")
  })
}

// This has Edith and her daughter Ann, and then these steps:
// - A manager adds Church, with the choices "Every week" and "Would rather not say".
// - Edith answers it with that second choice, and Ann guesses the same.
// - Edith's answer for Waking is "Something else", with the words "Couldn't answer".
const before_reminders_start: [u8] = embed "../test/before_reminders/state.0"
const before_reminders: [u8] = embed "../test/before_reminders/state.1"
const before_reminders_end: [u8] = embed "../test/before_reminders/state.end"

const church = 19

test "a saved choice or write-in that reads like an outcome stays an answer" with scenarios {
  play(() => {
    replace_data(before_reminders_start, before_reminders, before_reminders_end)
    wait(day * 91)  // Every scene numbers its calls alike, so the saved keys have to expire.
    start([])

    manager = signed_in("admin")
    edith = signed_in("ann").send(Server.guesses.my_residents())[0]
    reword_question(manager, church, "Worship", "Do you go to a service?")
    for is_retired in [true, false] {
      manager.send(Server.questions.set_retired(church, is_retired))
    }

    record_answer(manager, edith, church, "Would rather not say")
    expect own_lines(manager, edith) == [
      (waking, Reply { choice: none, words: "Couldn't answer" }),
      (church, Reply { choice: "Would rather not say" }),
    ]
    expect manager.send(Server.standings.of_resident(edith)).relatives.map(it => it.score.summary())
      == ["1 of 1 matched"]

    strike_answer(manager, edith, waking)
    expect own_lines(manager, edith).map(it => it.0) == [church]
  })
}

test "a relative whom the last release saved can be reminded" with scenarios {
  play(() => {
    replace_data(before_reminders_start, before_reminders, before_reminders_end)
    wait(day * 91)
    start([])

    (manager, since) = (signed_in("admin"), checkpoint())
    edith = signed_in("ann").send(Server.guesses.my_residents())[0]
    manager.send(Server.reminders.send(edith, id_of(manager, "ann")))
    headings = only_email(since, "ann").headings
    expect headings.size == 18 and not headings.has("Church")
  })
}

fn own_lines(staff: TestClient, resident_id: Str) -> List<(Int, Reply)> {
  staff.send(Server.sheets.sheet(resident_id)).lines.filter_map(line => {
    :own(answer) = line.preference else return none
    (line.question.id, answer.reply)
  })
}
