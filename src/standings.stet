// How each of a resident's relatives has done, and the guesses behind their scores.
import server/backend { Now, Staff }
import ../share/replies { Reply }
import ../share/scores { Score }
import ./access
import ./household
import ./household { Guesser }
import ./questions
import ./state { QuestionId, State }

pub data Standing { key id: Text, name: Text, score: Score, guessed: Int, is_closest: Bool }

// `guesses` has an item for each relative, in the order of the standings.
pub data Comparison {
  key question_id: QuestionId,
  heading: Text,
  answer: Reply?,
  guesses: List<Reply?>,
}

// The closest match comes first.
pub data Standings { relatives: List<Standing>, comparisons: List<Comparison> }

export query of_resident(staff: Staff, db: State, now: Now, resident_id: Text) -> Standings {
  _ = access.resident(db, staff, resident_id)
  asked = questions.asked(db)
  said = household.load(db, staff, resident_id, asked, now)
  var ranked = copy said.relatives
  ranked.sort_with((a, b) => a.score.is_closer_than(b.score))
  Standings {
    relatives: ranked.map(relative => Standing {
      id: relative.id,
      name: relative.name,
      score: relative.score,
      guessed: relative.guesses.size,
      is_closest: said.is_closest(relative),
    }),
    comparisons: asked.map(question => Comparison {
      question_id: question.id,
      heading: question.heading,
      answer: said.answers.get(question.id)?.reply,
      guesses: ranked.map(relative => relative.guesses.get(question.id)),
    }),
  }
}
