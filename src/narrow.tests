// A history, a round and the Questions screen can be read whole at any width.
import test_tabs { BrowserTab, css }
import server/scenarios { checkpoint, wait }
import ./family
import ./helpers {
  accept_invitation, admitted, first_drink, give_guess, invited, record_answer, record_outcome,
  related, reword_question, signed_in, strike_answer, waking,
}
import ./main { play }
import ./people
import ./questions
import ./residents
import ./state { Profile }

with scenarios, test_tabs

fn is_whole(tab: BrowserTab, line: Str) -> Bool {
  tab.is_visible(line)
    and not tab.overflows_horizontally(css("main *", showing: line))
    and not tab.overflows_horizontally(css("html"))
}

test "a history says what's shared and who struck an entry out, on a phone and a tablet" {
  set_time_limit(2m)
  play(() => {
    manager = signed_in("admin")
    edith = admitted(manager, "Edith Marsh")
    jane = invited("Jane Smith", :carer).0
    record_answer(jane, edith, waking, "After 9", "I like a lie-in", shares_words: true)
    strike_answer(jane, edith, waking)
    record_answer(jane, edith, waking, "Before 7", "Up with the lark", shares_words: true)
    is_due = each(false, true)
    if is_due { wait(24h * 91) }

    tab = signed_in("jane").open_tab("/residents/{edith}/ask?question={waking}")
    told = "Told to Jane Smith on Mar 1, 2027"
    for width in [320, 390, 820] {
      tab.resize(width, 800)
      expect is_whole(tab, "{told} · Words shared with family")
      expect is_whole(tab, "{told} · Words no longer shared · Struck out by Jane Smith")
      expect tab.is_visible("Asked again, still the same") == is_due
    }
  })
}

test "a round has the whole of a guess's score, and the Questions screen has every choice" {
  set_time_limit(2m)
  play(() => {
    manager = signed_in("admin")
    edith = admitted(manager, "Edith Marsh")
    margaret = related(manager, edith, "Margaret Henderson", "Daughter-in-law")
    record_answer(manager, edith, waking, "Before 7")
    give_guess(margaret, edith, waking, "Before 7")
    give_guess(margaret, edith, first_drink, "Tea")
    tab = manager.open_tab("/rounds?question={first_drink}")
    for width in [320, 390, 820, 1280, 1920] {
      tab.resize(width, 800)
      expect is_whole(tab, "Margaret Henderson (Daughter-in-law), 1 of 1 matched, early days")
    }

    tab.visit("/questions")
    tab.resize(390, 800)
    expect is_whole(tab, "Before 7 · Between 7 and 8 · Between 8 and 9 · After 9")
  })
}

// The longest text that a field takes, as one word or as many.
fn longest(letter: Str, size: Int, is_one_word: Bool) -> Text {
  piece = if is_one_word { letter.repeat(5) } else { " {letter.repeat(4)}" }
  letter + piece.repeat(size / 5)[1..]
}

// Returns Edith's id and a question's. Her history has every kind of entry, and is due.
fn fill_with_longest(is_one_word: Bool) -> (Text, Int) {
  (name, heading) = (longest("W", 100, is_one_word), longest("H", 40, is_one_word))
  (wording, words) = (longest("Q", 200, is_one_word), longest("S", 500, is_one_word))
  choices = ["M", "N"].map(it => longest(it, 40, is_one_word))
  (manager, since) = (signed_in("admin"), checkpoint())
  manager.send(Server.people.invite(name, "jane@example.com", :carer))
  jane = accept_invitation("jane", since)
  manager.send(Server.questions.add(:mornings, heading, "{wording[1..]}?", choices.join("\n")))
  id = manager.send(Server.questions.list()).max_by(it => it.id)?.id else never
  manager.send(Server.questions.set_retired(waking, true))

  profile = Profile { name, known_as: heading, room: longest("W", 20, is_one_word) }
  [edith, guessed, disputed, declined] =
    List.filled_by(4, _ => manager.send(Server.residents.add(profile))) else never
  for shares_words in [true, false, true] {
    record_answer(jane, edith, id, choices[0], words, shares_words)
  }

  strike_answer(jane, edith, id)
  for resident in [edith, declined] { record_outcome(jane, resident, id, :rather_not_say) }
  for (relative, choice, resident) in [
    ("ann", 0, guessed),
    ("bo", 0, disputed),
    ("cy", 1, disputed),
  ] {
    _ = manager.send(Server.family.invite(resident, name, "{relative}@example.com", heading))
    give_guess(accept_invitation(relative, since), resident, id, choices[choice], words)
  }

  reword_question(manager, id, heading, wording)
  wait(24h * 91)
  (edith, id)
}

// This looks at every element, so it covers a line that's added later.
test "a history, a round, Questions and a sheet fit any width, however long their text" {
  set_time_limit(2m)
  play(() => {
    (edith, id) = fill_with_longest(is_one_word: each(false, true))
    tab = signed_in("admin").open_tab(
      each(
        "/residents/{edith}/ask?question={id}",
        "/rounds?question={id}",
        "/questions",
        "/residents/{edith}",
      )
    )
    rows = css(".list li > div, .line")
    expect tab.count(rows) >= 4
    for width in [320, 360, 390, 480, 600, 700, 770, 800, 820, 1000, 1280, 1920] {
      tab.resize(width, 800)
      expect not tab.overflows_horizontally(css("html, main, main :not(option, optgroup)"))

      // Nor do a row's buttons squeeze its text into a few letters on each line.
      expect tab.bounding_boxes(rows).all(box => box.width >= 200.0)
    }
  })
}

test "a resident who is called by a long whole name fits a relative's phone" {
  play(() => {
    manager = signed_in("admin")
    name = "Mrs Wilhelmina Featherstonehaugh-Cholmondeley"
    id = admitted(manager, name)
    record_answer(manager, id, waking, "Before 7")
    ann = related(manager, id, "Ann")
    give_guess(ann, id, waking, "After 9")
    (address, line) =
      each<(Text, Text)>(("/", "Open {name}'s form"), ("/forms/{id}", "What would {name} say?"))
    tab = ann.open_tab(address)
    tab.resize(320, 800)
    expect tab.is_visible(line)
    expect not tab.overflows_horizontally(css("html, main, main *"))
  })
}
