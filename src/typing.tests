// Whatever is pressed outside a form that has unsaved typing, the typing stays unless the person
// agrees to lose it. The controls are read from the page, so one that's added later is covered.
import test_tabs { BrowserTab, css }
import server/scenarios
import ./helpers { edith_and_ann, give_guess, music, record_answer, waking }
import ./main { play }

with scenarios, test_tabs

type Screen = interview | details | guess

// Returns a tab that has the screen's form open, and the label of a text field in it.
fn open_form(screen: Screen) -> (BrowserTab, Text) {
  (manager, edith, ann) = edith_and_ann()
  record_answer(manager, edith, waking, "After 9")
  give_guess(ann, edith, music, "Hymns")
  match screen {
    :interview => (manager.open_tab("/residents/{edith}/ask?question=1"), "In Edith's own words")
    :details => (manager.open_tab("/residents/{edith}/details"), "Room")
    :guess => (ann.open_tab("/forms/{edith}"), "Anything to add?")
  }
}

// `screen` puts each control's label in square brackets, with ", on" after a tab that's selected.
fn controls_outside_the_form(tab: BrowserTab) -> List<Text> {
  inside = tab.texts(css("form :is(button, label)"))
  pieces = tab.screen().split('[').list()
  labels = pieces[1..].map(piece => Text(piece.cut(']').0.replace(", on", "")))
  labels.filter(label => not inside.has(label))
}

test "someone who agrees to lose their typing goes where they were going" {
  play(() => {
    (screen, control, heading) = each(
      (Screen.interview, "Family", "Who knows Edith best"),
      (Screen.interview, "Music, not answered", "What music do you like to hear?"),
      (Screen.details, "Rounds", "Waking, for everyone"),
      (Screen.guess, "Guess Bedtime", "When do you like to go to bed?"),
    )
    (tab, field) = open_form(screen)
    tab.type(field, "Not saved yet")
    tab.click(control)
    tab.click("Leave it")
    expect tab.texts(css("h1, h2, legend")).has(heading)
    expect not tab.is_visible(field) or tab.value(field) == ""
  })
}

test "nothing is asked once a form has been saved or set aside" {
  play(() => {
    (screen, choice, button) = each<(Screen, Text?, Text)>(
      (Screen.interview, "Before 7", "Save and go on"),
      (Screen.interview, none, "Skip for now"),
      (Screen.details, none, "Save"),
      (Screen.guess, "Before 7", "Save my guess"),
      (Screen.guess, none, "I don't know"),
    )
    (tab, field) = open_form(screen)
    tab.type(field, "12")
    if choice is some(label) { tab.click(label) }
    tab.click(button)
    tab.click("Account")
    expect tab.address() == "/account"
  })
}

test "nothing outside a form loses its typing without asking" {
  set_time_limit(2m)
  play(() => {
    (tab, field) = open_form(each(Screen.all))
    controls = controls_outside_the_form(tab)
    expect controls.size >= 10
    tab.type(field, "Not saved yet")
    for control in controls {
      tab.click(control)
      if tab.count(css("dialog[open]")) > 0 { tab.press("escape") }
      expect (control, tab.is_visible(field) and tab.value(field) == "Not saved yet")
        == (control, true)
    }
  })
}
