// The rules about the home's questions.
import server/saved_state { Tx }
import ../../share/replies { Reply }
import ../roles { Role }
import ../state { Question, QuestionId, State }

pub fn enforce(before: State, after: State, edit tx: Tx) {
  // The server adds the standard questions to a new home, before it takes any requests.
  may_change = tx.role >= Role.manager.rank() or before.questions.size() == 0
  by_manager = tx.keeps_rule(
    "only a manager changes the questions",
    after.questions.all_changes(before.questions, (_, _, _) => may_change),
  )
  proved require by_manager

  meanings_stay = tx.keeps_rule(
    "a question keeps its choices, place and first wording",
    after.questions.all_changes(before.questions, (_, was, now) => keeps_its_meaning(was, now)),
  )
  proved require meanings_stay
}

fn keeps_its_meaning(old_question: Question?, new_question: Question?) -> Bool {
  was = old_question else return true
  now = new_question else return false
  (now.topic, now.choices) == (was.topic, was.choices)
    and now.original_wording() == was.original_wording()
    and (not was.is_retired or (now.heading, now.wording) == (was.heading, was.wording))
}

pub fn fits(db: State, question_id: QuestionId, reply: Reply) -> Bool {
  db.questions.get(question_id) is some(question) and reply.fits(question.choices)
}
