// The preference sheets that staff work from.
import server/backend { Now, Staff }
import ./access
import ./answers { ShownOutcome }
import ./borrowing { Preference }
import ./household
import ./household { Household }
import ./on_record
import ./questions
import ./questions { ShownQuestion }
import ./state { State }

pub data SheetLine {
  question: ShownQuestion,
  preference: Preference,
  note: ShownOutcome?,
  should_ask_again: Bool,
}

// How many of a sheet's lines are of each kind. A line of any kind can also say "Ask again".
pub data Tally { own: Int, declined: Int, guessed: Int, unknown: Int, ask_again: Int }

pub data Sheet { lines: List<SheetLine>, tally: Tally }

export query sheet(staff: Staff, db: State, now: Now, resident_id: Text) -> Sheet {
  claim succeeds == (db.residents.row(resident_id) is not none)
  claim if succeeds {
    asked = result.lines.map(line => line.question)
    on_record.are_asked(db, asked) and every line in result.lines {
      on_record.is_preference(db, resident_id, asked, line.question.id, line.preference)
    }
  }

  // Nobody speaks for a resident who would rather not say, and nothing displaces their own answer.
  claim if succeeds {
    every line in result.lines {
      log = on_record.history(db, resident_id, line.question.id)
      (every it in log.outcomes {
        if it.kind is :rather_not_say and it.struck_by is none {
          line.preference is not :guessed(_)
        }
      })
        and every it in log.answers {
          if it.struck_by is none { line.preference is :own(_) }
        }
    }
  }

  claim if succeeds {
    every line in result.lines {
      line.should_ask_again == on_record.should_ask_again(db, resident_id, line.question.id, now)
    }
  }

  _ = access.resident(db, staff, resident_id)
  asked = questions.asked(db)
  said = household.load(db, staff, resident_id, asked, now)
  lines = asked.map(question => SheetLine {
    question,
    preference: said.preference(question.id),
    note: said.note(question.id),
    should_ask_again: said.should_ask_again(question.id),
  })

  Sheet { tally: tally(said, asked), lines }
}

pub fn tally(said: Household, asked: [ShownQuestion]) -> Tally {
  preferences = asked.map(question => said.preference(question.id))
  Tally {
    own: preferences.count(it => it is :own(_)),
    declined: preferences.count(it => it is :declined(_)),
    guessed: preferences.count(it => it is :guessed(_)),
    unknown: preferences.count(it => it is :unknown),
    ask_again: asked.count(question => said.should_ask_again(question.id)),
  }
}
