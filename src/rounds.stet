// One line from every resident's sheet, for whoever is doing the morning calls or the drinks.
import server/backend { Now, Staff }
import ./access
import ./borrowing { Entry }
import ./household
import ./questions
import ./questions { ShownQuestion }
import ./state { QuestionId, State }

pub data Stop { key resident_id: Text, name: Text, room: Text, entry: Entry }

pub data Round { question: ShownQuestion, asked: List<ShownQuestion>, stops: List<Stop> }

// This falls back on the day's first question, and is none only if the home asks nothing.
export query round(staff: Staff, db: State, now: Now, question_id: QuestionId?) -> Round? {
  asked = questions.asked(db)
  question = try (asked.first_where(it => it.id == question_id) else asked.first())
  stops = access.residents(db, staff, have_left: false).map((id, resident) => Stop {
    resident_id: id,
    name: resident.profile.name,
    room: resident.profile.room,
    entry: household.load(db, staff, id, asked, now).entry(question.id),
  })

  Round { question, asked, stops }
}
