// A history, a round and the Questions screen can be read whole at any width.
import test_tabs { BrowserTab, css }
import server/scenarios { TestClient, anonymous, checkpoint, wait }
import ./account { mailed_code, signed_in }
import ./answers { record_answer, strike_answer }
import ./guesses { give_guess }
import ./main { play }
import ./questions { first_drink, waking }
import ./reset
import ./residents { admitted }
import ./people
import ./family

with scenarios, test_tabs

// Sends an invitation to NAME@example.com, and returns whoever accepts it.
fn accepted(name: Str, invite: fn()) -> TestClient {
  since = checkpoint()
  invite()
  anonymous().send(Server.reset.set_password(mailed_code(name, since), "a-password"))
  signed_in(name)
}

fn is_whole(tab: BrowserTab, line: Str) -> Bool {
  tab.is_visible(line)
    and not tab.overflows_horizontally(css("main *", showing: line))
    and not tab.overflows_horizontally(css("html"))
}

test "a history says what's shared and who struck an entry out, on a phone and a tablet" {
  set_time_limit(2m)
  play(() => {
    manager = signed_in("admin")
    edith = admitted(manager, "Edith Marsh")
    jane = accepted("jane", () => {
      manager.send(Server.people.invite("Jane Smith", "jane@example.com", :carer))
    })

    record_answer(jane, edith, waking, "After 9", "I like a lie-in", shares_words: true)
    strike_answer(jane, edith, waking)
    record_answer(jane, edith, waking, "Before 7", "Up with the lark", shares_words: true)
    is_due = each(false, true)
    if is_due { wait(24h * 91) }

    tab = signed_in("jane").open_tab("/residents/{edith}/ask?question={waking}")
    told = "Told to Jane Smith on Mar 1, 2027"
    for width in [320, 390, 820] {
      tab.resize(width, 800)
      expect is_whole(tab, "{told} · Words shared with family")
      expect is_whole(tab, "{told} · Words no longer shared · Struck out by Jane Smith")
      expect tab.is_visible("Asked again, still the same") == is_due
    }
  })
}

test "a round has the whole of a guess's score, and the Questions screen has every choice" {
  set_time_limit(2m)
  play(() => {
    manager = signed_in("admin")
    edith = admitted(manager, "Edith Marsh")
    margaret = accepted("margaret", () => {
      _ = manager.send(
        Server.family.invite(edith, "Margaret Henderson", "margaret@example.com", "Daughter-in-law")
      )
    })

    record_answer(manager, edith, waking, "Before 7")
    give_guess(margaret, edith, waking, "Before 7")
    give_guess(margaret, edith, first_drink, "Tea")
    tab = manager.open_tab("/rounds?question={first_drink}")
    for width in [320, 390, 820, 1280, 1920] {
      tab.resize(width, 800)
      expect is_whole(tab, "Margaret Henderson (Daughter-in-law), 1 of 1 matched, early days")
    }

    tab.visit("/questions")
    tab.resize(390, 800)
    expect is_whole(tab, "Before 7 · Between 7 and 8 · Between 8 and 9 · After 9")
  })
}
