import test_tabs { css }
import server/scenarios { kill, start }
import ./account { signed_in }
import ./main { play }
import ./people { invited }

with scenarios

// The ids of some of the standard questions.
pub const waking = 1
pub const first_drink = 2
pub const breakfast = 3
pub const company = 5
pub const treats = 7
pub const music = 8
pub const washing = 12
pub const bedtime = 16

expect read_choices(" Yes \r\n\nNo\n") == ["Yes", "No"]
expect read_choices("Yes\n\u{200B}\nNo\n \u{2060} ") == ["Yes", "No"]

expect read_choices(
  each("", "Yes", "Yes\nyes", "Yes\nSomething Else", "1\n2\n3\n4\n5\n6\n7\n8\n9")
) fails _

expect read_choices("Yes\n{"o".repeat(41)}") fails _

test "a manager adds a question, which takes its place in the day" with test_tabs {
  play(() => {
    tab = signed_in("admin").open_tab("/questions")
    tab.click("Add a question")
    tab.type("Heading on the sheet", "waking")
    tab.type("What to ask", "Would you like a paper?")
    tab.type("Choices, one on each line", "Yes")
    tab.click("Add")
    expect tab.is_visible("A question called “waking” is already being asked.")
    tab.type("Heading on the sheet", "Newspaper")
    tab.click("Add")
    expect tab.is_visible("Give 2 to 8 choices, of up to 40 characters each.")
    tab.type("Choices, one on each line", "Yes\nNo")
    tab.click("Add")
    expect tab.texts(css(".asked b"))[3..6] == ["Getting dressed", "Newspaper", "Company at meals"]
    expect tab.is_visible("Residents and their relatives get the same 19.")
  })
}

test "a retired question stays retired through a restart, until it's restored" with test_tabs {
  play(() => {
    tab = signed_in("admin").open_tab("/questions")
    tab.click("Retire Waking")
    kill()
    start([])
    tab.reload()
    expect tab.texts(css(".retired b")) == ["Waking"] and tab.count(css(".asked li")) == 17
    expect tab.is_visible("Residents and their relatives get the same 17.")
    tab.click("Restore Waking")
    expect tab.count(css(".retired li")) == 0 and tab.count(css(".asked li")) == 18
  })
}

test "a carer can read the questions, but not change them" with test_tabs {
  play(() => {
    (cara, _) = invited("cara", :carer)
    tab = cara.open_tab("/questions")
    expect tab.count(css(".asked li")) == 18 and tab.count(css("main button")) == 0
    expect cara.send(Server.questions.set_retired(waking, true)) fails e
      and e.message == "Only a manager can do that."
    expect cara.send(Server.questions.add(:meals, "Salt", "Any salt?", "Yes\nNo")) fails e
      and e.message == "Only a manager can do that."
  })
}
