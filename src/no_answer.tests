// Recording an asking that got no answer, and striking one out.
import calls { Seen }
import tasks
import server/scenarios { anonymous }
import ../share/outcomes { OutcomeKind }
import ../share/replies { Reply }
import ./answers {
  as_drink, prompt, record_answer, record_no_answer, strike_answer, strike_no_answer,
}
import ./guesses { edith_and_ann, form_line, give_guess, take_back_guess }
import ./main { play }
import ./people { invited }
import ./questions { bedtime, first_drink, reword_question, washing }
import ./standings
import ./residents

with scenarios

type Obstacle =
  | relative
  | visitor
  | left
  | retired
  | reworded
  | answer
  | outcome
  | struck_answer
  | struck_outcome

test "an outcome is refused just as an answer would be, and nothing changes" {
  play(() => {
    (manager, edith, ann) = edith_and_ann()
    record_answer(manager, edith, first_drink, "Tea")
    record_no_answer(manager, edith, first_drink, :could_not_answer)
    seen = Seen.of(prompt(manager, edith, first_drink).revision)
    var sender = invited("cara", :carer).0
    match each(Obstacle.all) {
      :relative => sender = ann
      :visitor => sender = anonymous()
      :left => manager.send(Server.residents.set_has_left(edith, true))
      :retired => manager.send(Server.questions.set_retired(first_drink, true))
      :reworded => reword_question(manager, first_drink, "First drink", "Any tea?")
      :answer => record_answer(manager, edith, first_drink, "Coffee")
      :outcome => record_no_answer(manager, edith, first_drink, :rather_not_say)
      :struck_answer => strike_answer(manager, edith, first_drink)
      :struck_outcome => strike_no_answer(manager, edith, first_drink, 0)
    }

    before = scenarios.stored_rows("answers")
    answer =
      Server.answers.record(edith, first_drink, seen, as_drink(), Reply { choice: "Tea" }, false)
    outcome =
      Server.answers.record_outcome(edith, first_drink, seen, as_drink(), each(OutcomeKind.all))
    var refusal = ""
    sender.send(answer) catch e { refusal = e.message }
    expect sender.send(outcome) fails e and e.message == refusal
    expect before.size == 1 and scenarios.stored_rows("answers") == before
  })
}

test "only an outcome that stands is struck out, by someone who has seen every entry" {
  play(() => {
    (manager, edith, _) = edith_and_ann()
    for kind in OutcomeKind.all { record_no_answer(manager, edith, washing, kind) }
    seen = Seen.of(prompt(manager, edith, washing).revision)
    strike_no_answer(manager, edith, washing, 0)
    for position in [-1, 0, 2] {
      expect strike_no_answer(manager, edith, washing, position) fails e
        and e.message == "There's no such entry to strike out."
    }

    expect strike_answer(manager, edith, washing) fails e
      and e.message == "There's no answer to strike out."
    expect manager.send(Server.answers.strike_outcome(edith, washing, seen, 1)) fails e
      and e.code == "changed_elsewhere"
    manager.send(Server.residents.set_has_left(edith, true))
    expect strike_no_answer(manager, edith, washing, 1) fails e
      and e.message == "Edith Marsh has left the home, so this can't be changed."
  })
}

test "of an answer and both outcomes that are sent at once, one is saved" {
  play(() => {
    (manager, edith, _) = edith_and_ann()
    simulate(only: [], () => {
      replies = tasks.map_index(3, i => {
        (seen, tea) = (Seen.of(0), Reply { choice: "Tea" })
        manager.post_call(match OutcomeKind.all.get(i) {
          some(kind) => Server.answers.record_outcome(edith, first_drink, seen, as_drink(), kind)
          none => Server.answers.record(edith, first_drink, seen, as_drink(), tea, false)
        })
      })

      expect replies.count(reply => reply.status() == 200) == 1
      expect replies.count(reply => reply.contains("changed_elsewhere")) == 2
      expect prompt(manager, edith, first_drink).revision == 1
    })
  })
}

test "outcomes leave a relative's form as it was, and their guesses open" {
  play(() => {
    (manager, edith, ann) = edith_and_ann()
    give_guess(ann, edith, washing, "A bath")
    form = ann.send(Server.guesses.form(edith))
    for id in [washing, bedtime] {
      for kind in OutcomeKind.all {
        record_no_answer(manager, edith, id, kind)
        expect ann.send(Server.guesses.form(edith)) == form
      }
    }

    strike_no_answer(manager, edith, each(washing, bedtime), each(0, 1))
    expect ann.send(Server.guesses.form(edith)) == form

    give_guess(ann, edith, washing, "A shower")
    give_guess(ann, edith, bedtime, "Before 8")
    take_back_guess(ann, edith, bedtime)
    record_answer(manager, edith, washing, "A bath")
    expect form_line(ann, edith, washing).answer?.choice == "A bath"
    expect manager.send(Server.standings.of_resident(edith)).relatives[0].score.summary()
      == "0 of 1 matched"
    expect give_guess(ann, edith, washing, "A bath") fails e
      and e.message == "Edith has answered this question, so your guess can't be changed now."
  })
}
