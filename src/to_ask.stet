// Who is due to be asked what. It reads no guess, and sends no answer.
import fields
import server/backend { Now, Staff }
import ./access
import ./questions
import ./questions { ShownQuestion }
import ./state { Profile, QuestionId, State }

pub data DueQuestion { key id: QuestionId, heading: Text }

// `last_asked` is their latest entry that stands, on any question that's being asked.
pub data Visit {
  key resident_id: Text,
  name: Text,
  room: Text,
  last_asked: Moment?,
  due: List<DueQuestion>,
}

pub Visit is fields.Fields

export query list(staff: Staff, db: State, now: Now) -> List<Visit> {
  asked = questions.asked(db)
  access.residents(db, staff, have_left: false)
    .map((id, resident) => visit(db, staff, id, resident.profile, asked, now))
    .filter(it => not it.due.is_empty())
}

fn visit(
  db: State,
  staff: Staff,
  resident_id: Str,
  profile: Profile,
  asked: [ShownQuestion],
  now: Moment,
) -> Visit {
  var times = List<Moment>(), due = List<DueQuestion>()
  for question in asked {
    log = access.answer_log(db, staff, resident_id, question.id)
    times.append(log.standing_times())
    if log.timing(now).is_due() {
      due.push(DueQuestion { id: question.id, heading: question.heading })
    }
  }

  Visit { resident_id, name: profile.name, room: profile.room, last_asked: times.max(), due }
}
