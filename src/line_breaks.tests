// A resident's words keep their lines, since "Milk, no Sugar, yes" says the opposite.
import test_tabs { BrowserTab, css }
import server/scenarios { TestClient }
import ./helpers { edith_and_ann, first_drink, give_guess, record_answer, waking }
import ./main { play }

with scenarios, test_tabs

// `screen` and `texts` turn line breaks into spaces, so these tests go by the words' height.
fn height_of(tab: BrowserTab, words: Str) -> F64 {
  var least = 1e9
  for box in tab.bounding_boxes(css("main *", showing: words)) { least = min(least, box.height) }
  least
}

fn line_height(staff: TestClient, resident_id: Str) -> F64 {
  record_answer(staff, resident_id, waking, "Before 7", "Early")
  height_of(staff.open_tab("/residents/{resident_id}"), "“Early”")
}

fn lines_of_milk(tab: BrowserTab, line: F64) -> F64 { (height_of(tab, "Milk, no") / line).round() }

test "words that are typed on two lines are shown and printed on two" {
  set_time_limit(2m)
  play(() => {
    (manager, edith, ann) = edith_and_ann()
    line = line_height(manager, edith)
    history = "/residents/{edith}/ask?question={first_drink}"
    tab = manager.open_tab(history)
    tab.click("Tea")
    tab.type("In Edith's own words", "Milk, no\nSugar, yes")
    tab.click("Edith is happy for family to read these words")
    tab.click("Save and go on")

    tab.visit(history)
    expect lines_of_milk(tab, line) == 2.0
    give_guess(ann, edith, first_drink, "Tea")
    expect lines_of_milk(ann.open_tab("/forms/{edith}"), line) == 2.0
    for address in ["/residents/{edith}", "/rounds?question={first_drink}"] {
      tab.visit(address)
      for is_printing in [true, false] {
        tab.set_printing(is_printing)
        expect tab.is_visible("“Milk, no\nSugar, yes”") and lines_of_milk(tab, line) == 2.0
      }
    }

    record_answer(manager, edith, first_drink, "Tea", "Milk, no\nSugar, yes")
    tab.visit("/residents/{edith}")
    tab.set_printing(true)
    expect tab.is_visible("Private words not printed")
    expect not tab.screen().contains("Milk") and not tab.screen().contains("Sugar")
    tab.set_printing(false)
    tab.click("Print private words too")
    tab.set_printing(true)
    expect tab.is_visible("“Milk, no\nSugar, yes”") and lines_of_milk(tab, line) == 2.0
  })
}

// Unicode's line breaks, any of which can be pasted into the box or sent by another program.
const breaks: [Text] = ["\n", "\r\n", "\r", "\u{B}", "\u{C}", "\u{85}", "\u{2028}", "\u{2029}"]

// This finds the words by what they say, so it covers any new way of drawing them on these screens.
test "every screen that has a resident's words has each line of them, whatever parts the lines" {
  set_time_limit(2m)
  play(() => {
    (manager, edith, ann) = edith_and_ann()
    line = line_height(manager, edith)
    give_guess(ann, edith, first_drink, "Tea")
    var words: Text = "\nMilk, no", line_count = 1.0
    for it in breaks {
      words.add("{it}Sugar {it} {it}{it}Stirred")
      line_count += 2.0
    }

    shares_words = each(true, false)
    record_answer(manager, edith, first_drink, "Tea", "{words}\n", shares_words)
    screens = ["/", "/to-ask", "/rounds?question={first_drink}", "/forms/{edith}"]
      + ["", "/ask?question={first_drink}", "/family", "/details"].map(
        it => "/residents/{edith}{it}"
      )
    var sightings = 0
    for tab in [manager.open_tab("/"), ann.open_tab("/")] {
      for address in screens {
        tab.visit(address)
        for is_printing in [true, false] {
          tab.set_printing(is_printing)
          if not tab.screen().contains("Milk, no") { continue }
          expect lines_of_milk(tab, line) == line_count
          sightings += 1
        }
      }
    }

    // The sheet, the round and the history, and if they're shared, two printouts and Ann's form.
    expect sightings == if shares_words { 7 } else { 3 }
  })
}
