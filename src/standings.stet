// How each of a resident's relatives has done, and the guesses behind their scores.
import server/backend { Now, Staff }
import ../share/replies { Reply }
import ../share/scores { Score }
import ./access
import ./household
import ./household { Guesser }
import ./on_record
import ./questions
import ./state { QuestionId, State }

pub data Standing { key id: Text, name: Text, score: Score, guessed: Int, is_closest: Bool }

// `guesses` has an item for each relative, in the order of the standings.
pub data Comparison {
  key question_id: QuestionId,
  heading: Text,
  answer: Reply?,
  would_rather_not_say: Bool,
  guesses: List<Reply?>,
}

// The closest match comes first.
pub data Standings { relatives: List<Standing>, comparisons: List<Comparison> }

export query of_resident(staff: Staff, db: State, now: Now, resident_id: Text) -> Standings {
  spec asked_today = questions.asked(db)

  claim succeeds == (db.residents.row(resident_id) is not none)

  // It has all of today's family and nobody else, each with their own score.
  claim if succeeds {
    every id: Text {
      (db.family.row((resident_id, id)) is not none) == any it in result.relatives { it.id == id }
    }
  }

  claim if succeeds {
    every it in result.relatives {
      it.name == (db.names.row(it.id) else "")
        and it.score == on_record.score(db, resident_id, it.id, asked_today)
    }
  }

  // Nobody is listed below someone who is less accurate.
  claim if succeeds {
    every i in 1..result.relatives.size {
      not result.relatives[i].score.is_closer_than(result.relatives[i - 1].score)
    }
  }

  claim if succeeds {
    every it in result.relatives {
      it.is_closest
        == (it.score.matched > 0
          and every other in result.relatives { not other.score.is_closer_than(it.score) })
    }
  }

  // Each guess is in the column of the relative who made it.
  claim if succeeds {
    every row in result.comparisons {
      row.answer == on_record.answer(db, resident_id, row.question_id)?.reply
        and row.guesses.size == result.relatives.size
        and every i, it in result.relatives {
          row.guesses[i] == on_record.guess(db, resident_id, it.id, row.question_id)
        }
    }
  }

  _ = access.resident(db, staff, resident_id)
  asked = questions.asked(db)
  said = household.load(db, staff, resident_id, asked, now)
  var ranked = copy said.relatives
  ranked.sort_with((a, b) => a.score.is_closer_than(b.score))
  prove every relative in ranked {
    every it in asked {
      relative.guesses.get(it.id) == on_record.guess(db, resident_id, relative.id, it.id)
    }
  }

  Standings {
    relatives: ranked.map(relative => Standing {
      id: relative.id,
      name: relative.name,
      score: relative.score,
      guessed: relative.guesses.size,
      is_closest: said.is_closest(relative),
    }),
    comparisons: asked.map(question => Comparison {
      question_id: question.id,
      heading: question.heading,
      answer: said.statuses.get(question.id)?.answer?.reply,
      would_rather_not_say: said.statuses.get(question.id)?.declined is not none,
      guesses: ranked.map(relative => relative.guesses.get(question.id)),
    }),
  }
}
