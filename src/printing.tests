// What a sheet, a round and a history show on screen and on paper. Nothing here presses Print, so
// each printout is one from the browser's menu.
import test_tabs { BrowserTab, css }
import server/scenarios { becomes_true, wait }
import ./helpers {
  admitted, breakfast, edith_and_ann, edith_with_words, music, record_answer, sheet_line, signed_in,
  strike_answer, told, waking, washing, whole_round,
}
import ./main { play }
import ./questions

with scenarios, test_tabs

const box = "Print private words too"
const staff_only = "For staff only. Keep this where visitors can't read it."
const withheld = "Private words not printed"
const frightened = "“I'm frightened of the shower”"
const jerusalem = "“My wedding had Jerusalem”"

// The first thing on the page, after the line for its address.
fn top(tab: BrowserTab) -> Text { tab.screen().lines()[1] }

fn printout(tab: BrowserTab) -> Text {
  tab.set_printing(true)
  text = tab.screen()
  tab.set_printing(false)
  text
}

test "a sheet marks private words on screen, and leaves them off paper" {
  play(() => {
    (manager, edith) = edith_with_words()
    tab = manager.open_tab("/residents/{edith}")
    expect sheet_line(tab, music) == ["Hymns", "Own answer", jerusalem, told]
    expect sheet_line(tab, breakfast) == ["Toast", "Own answer", told]
    expect sheet_line(tab, washing) == ["A bath", "Own answer", frightened, "Private", told]
    expect not tab.is_visible(staff_only)

    tab.set_printing(true)
    expect top(tab) == staff_only and not tab.screen().contains("frightened")
    expect sheet_line(tab, music) == ["Hymns", "Own answer", jerusalem, told]
    expect sheet_line(tab, breakfast) == ["Toast", "Own answer", told]
    expect sheet_line(tab, washing) == ["A bath", "Own answer", withheld, told]
      and not tab.is_visible(box)
  })
}

test "a round marks private words on screen, and leaves them off paper" {
  play(() => {
    (manager, _) = edith_with_words()
    (id, group, on_screen, on_paper) = each<(Int, Text, List<Text>, List<Text>)>(
      (washing, "A bath (1)", [frightened, "Private"], [withheld]),
      (music, "Hymns (1)", [jerusalem], [jerusalem]),
      (breakfast, "Toast (1)", [], []),
    )
    above: List<Text> = [group, "Edith Marsh"]
    tab = manager.open_tab("/rounds?question={id}")
    expect whole_round(tab) == above + on_screen
    tab.set_printing(true)
    expect top(tab) == staff_only and whole_round(tab) == above + on_paper
    expect not tab.screen().contains("frightened")
  })
}

test "Print private words too puts them on paper, marked, until it's emptied" {
  play(() => {
    (manager, edith) = edith_with_words()
    tab = manager.open_tab(each("/residents/{edith}", "/rounds?question={washing}"))
    if each(false, true) { tab.click(box) } else { tab.press_in(box, "space") }
    tab.set_printing(true)
    expect tab.texts(css(".private > *, .withheld")) == [frightened, "Private"]
    expect top(tab) == staff_only

    tab.set_printing(false)
    tab.click(box)
    expect not printout(tab).contains("frightened")
  })
}

type Return = links | tabs | back | forward | reload | address | new_tab

test "Print private words too is empty whenever a sheet is opened" {
  set_time_limit(2m)
  play(() => {
    (manager, edith) = edith_with_words()
    _ = admitted(manager, "Walter")
    var tab = manager.open_tab("/")
    tab.click("Edith Marsh")
    tab.click(box)
    expect tab.is_checked(box)
    match each(Return.all) {
      :links => for name in ["Walter", "Edith Marsh"] {
        tab.click("Residents")
        tab.click(name)
        expect not tab.is_checked(box)
      }
      :tabs => for label in ["Family", "Sheet"] { tab.click(label) }
      :back => {
        tab.click("Rounds")
        expect not tab.is_checked(box)
        tab.back()
      }
      :forward => {
        tab.back()
        tab.forward()
      }
      :reload => tab.reload()
      :address => tab.visit("/residents/{edith}")
      :new_tab => {
        tab.close()
        tab = manager.open_tab("/residents/{edith}")
      }
    }

    expect not tab.is_checked(box) and printout(tab).contains(withheld)
  })
}

type Move = pick | back | away_and_back | reload | retired

test "Print private words too is empty whenever a round is opened, though the screen stays" {
  set_time_limit(2m)
  play(() => {
    (manager, _) = edith_with_words()
    tab = manager.open_tab("/rounds?question={washing}")
    tab.type("Question", "Music")
    tab.click(box)
    expect tab.is_checked(box)
    match each(Move.all) {
      :pick => tab.type("Question", "Washing")
      :back => tab.back()
      :away_and_back => {
        tab.click("Questions")
        tab.back()
      }
      :reload => tab.reload()
      :retired => {
        manager.send(Server.questions.set_retired(music, true))
        expect becomes_true(15s, () => tab.is_visible("Waking, for everyone"))
      }
    }

    expect not tab.is_checked(box) and not printout(tab).contains("frightened")
  })
}

test "words stay private on paper when the answer that made them so is struck out" {
  play(() => {
    (manager, edith, _) = edith_and_ann()
    for shares_words in [true, false] {
      record_answer(manager, edith, music, none, "Opera", shares_words)
    }

    strike_answer(manager, edith, music)
    tab = manager.open_tab("/residents/{edith}")
    expect sheet_line(tab, music) == ["Something else", "Own answer", "“Opera”", "Private", told]
    tab.set_printing(true)
    expect sheet_line(tab, music) == ["Something else", "Own answer", withheld, told]
    expect not tab.screen().contains("Opera")
  })
}

test "words that are only spaces aren't marked as private or as not printed" {
  play(() => {
    (manager, edith, _) = edith_and_ann()
    record_answer(manager, edith, music, "Hymns", " \n")
    tab = manager.open_tab("/residents/{edith}")
    tab.set_printing(each(false, true))
    expect sheet_line(tab, music) == ["Hymns", "Own answer", told]
  })
}

test "unsaved words that the page is quoting back aren't printed with a sheet" {
  play(() => {
    (manager, edith, _) = edith_and_ann()
    tab = manager.open_tab("/residents/{edith}/ask")
    tab.type("In Edith's own words", "I dread the mornings")
    manager.send(Server.questions.set_retired(waking, true))
    expect becomes_true(15s, () => tab.count(css("textarea")) == 0)
    tab.click("Sheet")
    expect tab.screen().contains("dread") and not printout(tab).contains("dread")
  })
}

test "a printed history has no words, whether they're private, shared or struck out" {
  play(() => {
    (manager, edith) = edith_with_words()
    record_answer(manager, edith, washing, "At the basin", "Just a lick", shares_words: true)
    record_answer(manager, edith, washing, none, "In the sea", shares_words: true)
    strike_answer(manager, edith, washing)
    tab = manager.open_tab("/residents/{edith}/ask?question={washing}")
    for word in ["frightened", "lick", "the sea"] {
      expect tab.screen().contains(word) and not printout(tab).contains(word)
    }

    tab.set_printing(true)
    expect tab.texts(css(".history b")) == ["Something else", "At the basin", "A bath"]
  })
}

test "a sheet or a round that was opened last night is printed with today's date" {
  play(() => {
    (_, edith) = edith_with_words()
    wait(14h + 58m)
    tab = signed_in("admin").open_tab(each("/rounds?question={washing}", "/residents/{edith}"))
    expect printout(tab).contains(" This copy is from Mar 1, 2027.")
    wait(3m)
    expect printout(tab).contains(" This copy is from Mar 2, 2027.")
    expect tab.count(css(".paper-only time[datetime^='2027-03-02']")) == 1
    expect not tab.screen().contains("This copy")
  })
}

test "a sheet's printed date keeps up with the clock, whatever is pressed or saved" (
  minutes: [u8; 3],
) {
  set_time_limit(2m)
  play(() => {
    manager = signed_in("admin")
    edith = admitted(manager, "Edith")
    tab = manager.open_tab("/residents/{edith}")
    for step, count in minutes {
      wait(1m * Int(count % 8))
      if step == 0 { record_answer(manager, edith, waking, "After 9") }
      if step == 1 { tab.click("Print") }

      // Each of these is a moment as far as its minute, as in "2027-03-01T09:04".
      recent = [0s, 1m].map(ago => Text("{Clock.now() - ago}"[..16]))
      expect recent.any(minute => tab.count(css("time[datetime^='{minute}']")) == 1)
    }
  })
}
