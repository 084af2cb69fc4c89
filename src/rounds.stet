// One line from every resident's sheet, for whoever is doing the morning calls or the drinks.
import server/backend { Now, Staff }
import ./access
import ./answers { ShownOutcome }
import ./borrowing { Preference }
import ./household
import ./on_record
import ./questions
import ./questions { ShownQuestion }
import ./state { QuestionId, State }

pub data Stop {
  key resident_id: Text,
  name: Text,
  room: Text,
  preference: Preference,
  note: ShownOutcome?,
}

pub data Round { question: ShownQuestion, asked: List<ShownQuestion>, stops: List<Stop> }

// This falls back on the day's first question, and is none only if the home asks nothing.
export query round(staff: Staff, db: State, now: Now, question_id: QuestionId?) -> Round? {
  claim succeeds
    and (result is none) == every id: QuestionId { db.questions.row(id)?.is_retired != false }

  // It's for the question that was wanted, if that's being asked.
  claim if succeeds and result is some(shown) {
    on_record.are_asked(db, shown.asked)
      and shown.asked.has(shown.question)
      and if question_id is some(id) and db.questions.row(id)?.is_retired == false {
        shown.question.id == id
      }
  }

  // Each stop is someone who lives here, with the line from their own sheet.
  claim if succeeds and result is some(shown) {
    every stop in shown.stops {
      db.residents.row(stop.resident_id) is some(resident)
        and not resident.has_left
        and (stop.name, stop.room) == (resident.profile.name, resident.profile.room)
        and on_record.is_preference(
          db, stop.resident_id, shown.asked, shown.question.id, stop.preference,
        )
    }
  }

  // Nobody who lives here is missed.
  claim if succeeds and result is some(shown) {
    every id: Text {
      if db.residents.row(id)?.has_left == false {
        any stop in shown.stops { stop.resident_id == id }
      }
    }
  }

  asked = questions.asked(db)
  question = try (asked.first_where(it => it.id == question_id) else asked.first())
  stops = access.residents(db, staff, have_left: false).map((id, resident) => {
    said = household.load(db, staff, id, asked, now)
    Stop {
      resident_id: id,
      name: resident.profile.name,
      room: resident.profile.room,
      preference: said.preference(question.id),
      note: said.note(question.id),
    }
  })

  Round { question, asked, stops }
}
