import test_tabs { BrowserTab, css }
import server/scenarios { TestClient, anonymous, becomes_true, day, wait }
import ./helpers {
  admitted, bedtime, edith_and_ann, give_guess, invited, manager, music, record_answer,
  record_outcome, strike_answer, strike_outcome, treats, waking,
}
import ./main { play }
import ./residents
import ./standard_questions

with scenarios, test_tabs

// Each row's name, when they were last asked, and how many headings it has.
fn rows(tab: BrowserTab) -> List<Text> {
  List.filled_by(tab.count(css("tbody tr")), i => {
    cells = tab.texts(css("tbody tr:nth-child({i + 1}) td"))
    "{cells[0]} | {cells[2]} | {tab.count(css("tbody tr:nth-child({i + 1}) a"))}"
  })
}

fn rows_now() -> List<Text> {
  tab = manager().open_tab("/to-ask")
  found = rows(tab)
  tab.close()
  found
}

fn answer_everything(staff: TestClient, resident_id: Str) {
  for i, question in standard_questions.all {
    record_answer(staff, resident_id, i + 1, question.choices[0])
  }
}

test "To ask has those never asked first, then the longest ago, and no guess matters" {
  play(() => {
    (staff, edith, ann) = edith_and_ann()
    [walter, _, stan, joan, fred] = ["Walter", "Olive", "Stan", "Joan", "Fred"].map(
      name => admitted(staff, name)
    ) else panic("there are five")
    staff.send(Server.residents.set_has_left(stan, true))
    record_answer(staff, edith, waking, "Before 7", "Up with the lark.")
    if each(false, true) {
      record_answer(staff, walter, waking, "After 9")
      strike_answer(staff, walter, waking)
    } else {
      record_outcome(staff, walter, waking, :rather_not_say)
      strike_outcome(staff, walter, waking, 0)
    }

    before = staff.send(Server.to_ask.list())
    give_guess(ann, edith, waking, "After 9")
    give_guess(ann, edith, music, "Hymns")
    expect staff.send(Server.to_ask.list()) == before
    for word in ["Before 7", "lark", "After 9", "Hymns"] {
      expect not staff.post_call(Server.to_ask.list()).contains(word)
    }

    wait(day)
    answer_everything(manager(), joan)
    wait(day * 2)
    record_outcome(manager(), fred, waking, :could_not_answer)
    wait(day * 2)
    expect rows_now() == [
      "Olive | Never | 18",
      "Walter | Never | 18",
      "Edith Marsh | Mar 1, 2027 | 17",
      "Fred | Mar 4, 2027 | 17",
    ]

    wait(day * 12)
    expect rows_now()[2..] == ["Edith Marsh | Mar 1, 2027 | 17", "Fred | Mar 4, 2027 | 18"]
    list_tab = manager().open_tab("/")
    expect list_tab.texts(css(".row-link, tbody td:nth-child(4)"))
      == ["Edith Marsh", "–", "Fred", "1", "Joan", "–", "Olive", "–", "Walter", "–"]

    manager().send(Server.questions.set_retired(treats, true))
    tab = manager().open_tab("/to-ask")
    expect not tab.screen().contains("Treats")
      and rows(tab) == [
        "Olive | Never | 17",
        "Walter | Never | 17",
        "Edith Marsh | Mar 1, 2027 | 16",
        "Fred | Mar 4, 2027 | 17",
      ]
  })
}

test "To ask puts two who were last asked on one day in the order that they were asked" {
  play(() => {
    staff = manager()
    (alma, zoe) = (admitted(staff, "Alma"), admitted(staff, "Zoe"))
    record_answer(staff, zoe, waking, "Before 7")
    wait(1m)
    record_answer(staff, alma, waking, "Before 7")
    expect rows_now() == ["Zoe | Mar 1, 2027 | 17", "Alma | Mar 1, 2027 | 17"]
  })
}

test "Last asked leaves out what's struck out or retired" {
  play(() => {
    edith = admitted(manager(), "Edith")
    record_outcome(manager(), edith, bedtime, :could_not_answer)
    wait(day)
    record_answer(manager(), edith, bedtime, "Before 8")
    wait(day)
    record_outcome(manager(), edith, waking, :rather_not_say)
    expect rows_now() == ["Edith | Mar 3, 2027 | 16"]
    manager().send(Server.questions.set_retired(waking, true))
    expect rows_now() == ["Edith | Mar 2, 2027 | 16"]
    strike_answer(manager(), edith, bedtime)
    expect rows_now() == ["Edith | Mar 1, 2027 | 16"]
  })
}

test "To ask has its headings in sheet order, and each opens its question" {
  play(() => {
    _ = manager().send(Server.residents.add(Profile { name: "Edith", room: "12" }))
    manager()
      .send(Server.questions.add(:mornings, "Newspaper", "Would you like a paper?", "Yes\nNo"))
    tab = invited("cara", :carer).0.open_tab("/")
    tab.click("Edith")
    on_sheet = tab.texts(css(".sheet dt"))
    tab.click("To ask")
    expect tab.texts(css("tbody td"))[..3] == ["Edith", "12", "Never"]
    expect tab.texts(css(".due a")) == on_sheet and on_sheet[4] == "Newspaper"
    tab.click("Newspaper, for Edith")
    expect tab.texts(css("legend")) == ["Would you like a paper?"]
  })
}

test "To ask says when nobody is due, and fills as time passes" {
  play(() => {
    answer_everything(manager(), admitted(manager(), "Joan"))
    wait(day * 90 - 1m)
    tab = manager().open_tab("/to-ask")
    expect tab.is_visible("Nobody is due to be asked.")
    expect becomes_true(2m, () => rows(tab) == ["Joan | Mar 1, 2027 | 18"])
  })
}

test "To ask is refused to a relative and a visitor" {
  play(() => {
    (_, _, ann) = edith_and_ann()
    expect ann.send(Server.to_ask.list()) fails e and e.kind is :forbidden
    expect anonymous().send(Server.to_ask.list()) fails e and e.kind is :signed_out
    for outsider in [ann, anonymous()] {
      shown = outsider.open_tab("/to-ask").screen()
      expect not shown.contains("Edith") and not shown.contains("To ask")
    }
  })
}

test "To ask fits a phone and a tablet, and its printout has everyone" {
  set_time_limit(2m)
  play(() => {
    staff = manager()
    for i in 0..60 { _ = admitted(staff, "Resident {i}") }
    _ = staff.send(Server.residents.add(Profile { name: "W".repeat(100), room: "W".repeat(20) }))
    tab = staff.open_tab("/to-ask")
    for width in [360, 820] {
      tab.resize(width, 1000)
      expect tab.is_visible("Light at night, for Resident 0")
      for part in ["html", ".shell nav", ".to-ask"] {
        expect not tab.overflows_horizontally(css(part))
      }
    }

    tab.resize(720, 1000)
    tab.set_printing(true)
    expect not tab.overflows_horizontally(css(".to-ask"))
    expect tab.count(css(".due a")) == 61 * 18 and not tab.is_visible("Print")
    expect tab.is_visible("For staff only. Keep this where visitors can't read it.")
    expect tab.screen().contains("This copy is from Mar 1, 2027.")
  })
}
