// Who is due to be asked what. It reads no guess, and sends no answer.
import fields
import server/backend { Now, Staff }
import ./access
import ./on_record
import ./questions
import ./questions { ShownQuestion }
import ./state { Profile, QuestionId, State }

pub data DueQuestion { key id: QuestionId, heading: Text }

// `last_asked` is their latest entry that stands, on any question that's being asked.
pub data Visit {
  key resident_id: Text,
  name: Text,
  room: Text,
  last_asked: Moment?,
  due: List<DueQuestion>,
}

pub Visit is fields.Fields

export query list(staff: Staff, db: State, now: Now) -> List<Visit> {
  // Everyone who is listed lives here, and has just the questions that are due.
  claim succeeds and every it in result {
    db.residents.row(it.resident_id)?.has_left == false
      and not it.due.is_empty()
      and every id: QuestionId {
        is_due(db, it.resident_id, id, now) == any due in it.due { due.id == id }
      }
  }

  // Nobody who lives here and has a question due is missed.
  claim succeeds and every resident_id: Text {
    every id: QuestionId {
      if db.residents.row(resident_id)?.has_left == false and is_due(db, resident_id, id, now) {
        any it in result { it.resident_id == resident_id }
      }
    }
  }

  asked = questions.asked(db)
  access.residents(db, staff, have_left: false)
    .map((id, resident) => visit(db, staff, id, resident.profile, asked, now))
    .filter(it => not it.due.is_empty())
}

spec fn is_due(db: State, resident_id: Str, id: QuestionId, now: Moment) -> Bool {
  db.questions.row(id)?.is_retired == false
    and on_record.is_due(on_record.history(db, resident_id, id), now)
}

fn visit(
  db: State,
  staff: Staff,
  resident_id: Str,
  profile: Profile,
  asked: [ShownQuestion],
  now: Moment,
) -> Visit {
  claim result.resident_id == resident_id
  claim every id: QuestionId {
    (any it in result.due { it.id == id })
      == ((any it in asked { it.id == id })
        and on_record.is_due(on_record.history(db, resident_id, id), now))
  }

  var times = List<Moment>(), due = List<DueQuestion>()
  for question in asked {
    log = access.answer_log(db, staff, resident_id, question.id)
    times.append(log.standing_times())
    if log.timing(now).is_due() {
      due.push(DueQuestion { id: question.id, heading: question.heading })
    }
  }

  Visit { resident_id, name: profile.name, room: profile.room, last_asked: times.max(), due }
}
