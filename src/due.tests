// When a question is due to be asked.
import test_tabs { css }
import server/scenarios { day, wait }
import ../share/timing { Timing }
import ./helpers {
  admitted, after_a_poor_morning, breakfast, dressing, manager, music, prompt, record_answer,
  record_outcome, sheet_line, strike_outcome, told, treats, waking,
}
import ./main { play }

with scenarios

fn timing(resident_id: Str, question_id: Int) -> Timing {
  prompt(manager(), resident_id, question_id).timing
}

fn falls_due_in(days: Int, resident_id: Str, question_id: Int) {
  wait(day * days - 1h)
  expect timing(resident_id, question_id) is :waiting
  wait(1h)
  expect timing(resident_id, question_id) is :ask_again
}

fn line_today(resident_id: Str, question_id: Int) -> List<Text> {
  tab = manager().open_tab("/residents/{resident_id}")
  found = sheet_line(tab, question_id)
  tab.close()
  found
}

test "Couldn't answer waits 14 days, and 90 the third time" with test_tabs {
  play(() => {
    edith = admitted(manager(), "Edith")
    for date in ["Mar 1", "Mar 15"] {
      record_outcome(manager(), edith, treats, :could_not_answer)
      note: Text = "Couldn't answer on {date}, 2027"
      expect line_today(edith, treats) == ["Not known yet", note]
      falls_due_in(14, edith, treats)
      expect line_today(edith, treats) == ["Not known yet", note, "Ask again"]
    }

    record_outcome(manager(), edith, treats, :could_not_answer)
    strikes_second = each(false, true)
    if strikes_second { strike_outcome(manager(), edith, treats, 1) }
    falls_due_in(if strikes_second { 42 - 28 } else { 118 - 28 }, edith, treats)
  })
}

test "Couldn't answer never shortens an answer's wait, but can lengthen it" with test_tabs {
  play(() => {
    edith = admitted(manager(), "Edith")
    record_answer(manager(), edith, waking, "Before 7")
    wait(day * 10)
    record_outcome(manager(), edith, waking, :could_not_answer)
    falls_due_in(90 - 10, edith, waking)
    wait(day * 5)
    record_outcome(manager(), edith, waking, :could_not_answer)
    note = "Couldn't answer on Jun 4, 2027"
    expect line_today(edith, waking) == ["Before 7", "Own answer", told, note]
    falls_due_in(109 - 95, edith, waking)
    expect line_today(edith, waking) == ["Before 7", "Own answer", "Ask again", told, note]
  })
}

test "Would rather not say waits 90 days, and any kind of line can say Ask again" with test_tabs {
  play(() => {
    (_, edith, _) = after_a_poor_morning()
    record_outcome(manager(), edith, music, :rather_not_say)
    falls_due_in(90, edith, music)
    expect line_today(edith, music) == ["Would rather not say", told, "Ask again"]
    (by_ann, note) =
      ("Ann (Daughter), 2 of 2 matched, early days", "Couldn't answer on Mar 1, 2027")
    expect line_today(edith, breakfast) == ["Toast", "Guess", by_ann, note, "Ask again"]
    expect line_today(edith, dressing) == ["Not known yet", note, "Ask again"]
    expect line_today(edith, treats) == ["Not known yet"]

    tab = manager().open_tab("/")
    expect tab.texts(css("tbody td:nth-child(4)")) == ["5"]
    tab.visit("/residents/{edith}/ask")
    expect tab.is_enabled("Music, ask again, would rather not say")
    expect tab.is_enabled("Breakfast, ask again, couldn't answer")
  })
}

test "the Ask tab opens at the first that's due, and its index tells the outcomes apart"
    with test_tabs {
  play(() => {
    (staff, edith, _) = after_a_poor_morning()
    tab = staff.open_tab("/residents/{edith}/ask")
    expect tab.texts(css("legend")) == ["Who do you like to eat with?"]
    tab.click("Would rather not say")
    expect tab.is_enabled("Company at meals, would rather not say")
    expect tab.is_enabled("Breakfast, couldn't answer")

    // One that's asked early moves on past those that are waiting.
    tab.click("First drink, answered")
    tab.click("Couldn't answer")
    expect tab.texts(css("legend")) == ["When do you like your main meal?"]
    expect tab.is_enabled("First drink, answered, couldn't answer")
      and tab.is_visible("2 of 18 answered")
    expect tab.texts(css(".index small"))
      == ["Couldn't answer", "Couldn't answer", "Couldn't answer", "Would rather not say"]
  })
}
