// The preference sheets that staff work from.
import server/backend { Now, Staff }
import ./access
import ./answers { ShownOutcome }
import ./borrowing { Entry }
import ./household
import ./household { Household }
import ./on_record
import ./questions
import ./questions { ShownQuestion }
import ./state { State }

pub data SheetLine {
  question: ShownQuestion,
  entry: Entry,
  note: ShownOutcome?,
  should_ask_again: Bool,
}

// How many of a sheet's lines are of each kind. `due` counts those to ask again.
pub data Tally { own: Int, declined: Int, guessed: Int, unknown: Int, due: Int }

pub data Sheet { lines: List<SheetLine>, tally: Tally }

export query sheet(staff: Staff, db: State, now: Now, resident_id: Text) -> Sheet {
  claim succeeds == (db.residents.row(resident_id) is not none)
  claim if succeeds {
    asked = result.lines.map(line => line.question)
    on_record.are_asked(db, asked) and every line in result.lines {
      on_record.is_entry(db, resident_id, asked, line.question.id, line.entry)
    }
  }

  // Nobody speaks for a resident who would rather not say, and nothing displaces their own answer.
  claim if succeeds {
    every line in result.lines {
      log = on_record.history(db, resident_id, line.question.id)
      (every it in log.outcomes {
        if it.kind is :rather_not_say and it.struck_by is none { line.entry is not :guessed(_) }
      })
        and every it in log.answers {
          if it.struck_by is none { line.entry is :own(_) }
        }
    }
  }

  claim if succeeds {
    every line in result.lines {
      line.should_ask_again == on_record.should_ask_again(db, resident_id, line.question.id, now)
    }
  }

  _ = access.resident(db, staff, resident_id)
  asked = questions.asked(db)
  said = household.load(db, staff, resident_id, asked, now)
  lines = asked.map(question => SheetLine {
    question,
    entry: said.entry(question.id),
    note: said.note(question.id),
    should_ask_again: said.should_ask_again(question.id),
  })

  Sheet { tally: tally(said, asked), lines }
}

pub fn tally(said: Household, asked: [ShownQuestion]) -> Tally {
  entries = asked.map(question => said.entry(question.id))
  Tally {
    own: entries.count(entry => entry is :own(_)),
    declined: entries.count(entry => entry is :declined(_)),
    guessed: entries.count(entry => entry is :guessed(_)),
    unknown: entries.count(entry => entry is :unknown),
    due: asked.count(question => said.should_ask_again(question.id)),
  }
}
