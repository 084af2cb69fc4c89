import server/scenarios { TestClient, kill, start, wait }
import ./account { signed_in }
import ./main { play }
import ./people { invited }
import ./questions { first_drink, waking }
import ./residents { admitted }

with scenarios

pub fn prompt(staff: TestClient, resident_id: Str, question_id: Int) -> Prompt {
  prompts = staff.send(Server.answers.interview(resident_id))
  prompts.first_where(it => it.question.id == question_id) else panic("it isn't being asked")
}

// Records an answer, as a carer would from a screen that's up to date.
pub fn record_answer(
  staff: TestClient,
  resident_id: Str,
  question_id: Int,
  choice: Text?,
  words: Str = "",
  shares_words: Bool = false,
) {
  seen = Seen.of(prompt(staff, resident_id, question_id).revision)
  reply = Reply { choice, words }
  staff.send(Server.answers.record(resident_id, question_id, seen, reply, shares_words))
}

pub fn strike_answer(staff: TestClient, resident_id: Str, question_id: Int) {
  seen = Seen.of(prompt(staff, resident_id, question_id).revision)
  staff.send(Server.answers.strike_out(resident_id, question_id, seen))
}

test "the latest answer stands, and striking it out brings back the one before" {
  play(() => {
    ((cara, _), (dev, _)) = (invited("cara", :carer), invited("dev", :carer))
    edith = admitted(cara, "Edith")
    record_answer(cara, edith, first_drink, "Tea")
    record_answer(dev, edith, first_drink, "Coffee")
    expect prompt(cara, edith, first_drink).current?.reply.choice == "Coffee"

    strike_answer(cara, edith, first_drink)
    drink = prompt(cara, edith, first_drink)
    expect drink.current?.reply.choice == "Tea"
    expect drink.history.map(it => (it.reply.label(), it.recorded_by, it.struck_by else ""))
      == [("Coffee", "dev", "cara"), ("Tea", "cara", "")]

    strike_answer(cara, edith, first_drink)
    expect prompt(cara, edith, first_drink).current is none
    expect strike_answer(cara, edith, first_drink) fails e
      and e.message == "There's no answer to strike out."
  })
}

test "an answer has to fit a question that's being asked, of a resident who lives here" {
  play(() => {
    manager = signed_in("admin")
    edith = admitted(manager, "Edith")
    expect record_answer(manager, edith, waking, "Tea") fails e and e.field == "choice"
    expect record_answer(manager, edith, waking, none, " ") fails e and e.field == "words"

    tea = Reply { choice: "Tea" }
    expect manager.send(Server.answers.record(edith, 99, Seen.of(0), tea, false)) fails e
      and e.kind is :not_found
    manager.send(Server.questions.set_retired(first_drink, true))
    expect manager.send(Server.answers.record(edith, first_drink, Seen.of(0), tea, false)) fails e
      and e.message == "The home has stopped asking that question."

    record_answer(manager, edith, waking, "After 9")
    manager.send(Server.residents.set_has_left(edith, true))
    expect record_answer(manager, edith, waking, "Before 7") fails e
      and e.message == "Edith has left the home, so this can't be changed."
    expect strike_answer(manager, edith, waking) fails e and e.kind is :invalid
  })
}

test "a carer can't replace or strike out an answer that they haven't seen" {
  play(() => {
    (cara, _) = invited("cara", :carer)
    edith = admitted(cara, "Edith")
    record_answer(cara, edith, first_drink, "Tea")
    record_answer(cara, edith, first_drink, "Coffee")
    seen = Seen.of(prompt(cara, edith, first_drink).revision)
    strike_answer(signed_in("admin"), edith, first_drink)

    juice = Reply { choice: "Juice" }
    expect cara.send(Server.answers.strike_out(edith, first_drink, seen)) fails e
      and e.code == "changed_elsewhere"
    expect cara.send(Server.answers.record(edith, first_drink, seen, juice, false)) fails e
      and e.code == "changed_elsewhere"
  })
}

test "an answer is recorded once, even if it's sent again after the server is killed" {
  play(() => {
    (cara, _) = invited("cara", :carer)
    edith = admitted(cara, "Edith")
    same_call = cara.with_header("idempotency-key", "k1")
    tea = Server.answers.record(edith, first_drink, Seen.of(0), Reply { choice: "Tea" }, false)
    same_call.send(tea)
    kill()
    start([])
    same_call.send(tea)
    expect prompt(cara, edith, first_drink).history.size == 1
  })
}

test "an answer is due to be asked again after 90 days" {
  play(() => {
    edith = admitted(signed_in("admin"), "Edith")
    record_answer(signed_in("admin"), edith, first_drink, "Tea")
    wait(24h * 90 - 1h)
    expect prompt(signed_in("admin"), edith, first_drink).current?.is_due == false
    wait(1h)
    expect prompt(signed_in("admin"), edith, first_drink).current?.is_due == true
  })
}
