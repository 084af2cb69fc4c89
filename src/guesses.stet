// A relative's form, on which they answer as they think their resident would. secrecy.stet proves
// that these calls give nothing away, so list any new one there.
import calls { Seen }
import server/backend { Tx, User }
import server/private_rows { Private }
import ../share/replies { Reply, struck_out_notice }
import ./access
import ./access { Relative }
import ./on_record
import ./questions
import ./questions { ShownQuestion }
import ./residents
import ./state { Guess, QuestionId, State }

// Until there's a guess, nothing here depends on the resident's answer.
pub data FormLine { question: ShownQuestion, guess: Reply?, answer: Reply?, is_final: Bool }

pub data Form { name: Text, short_name: Text, lines: List<FormLine> }

// The ids of the residents whose forms the user can open.
export query my_residents(user: User, db: State) -> List<Text> {
  claim succeeds and result == access.residents_of(db, user)

  access.residents_of(db, user)
}

// This is the only query that sends a relative an answer.
export query form(user: User, db: State, resident_id: Text) -> Form {
  claim succeeds == on_record.has_form(db, user, resident_id)
  claim if succeeds {
    on_record.are_asked(db, result.lines.map(line => line.question))
  }

  // Each line has the caller's own guess, and after that the resident's current answer.
  claim if succeeds {
    every line in result.lines {
      saved = on_record.answer(db, resident_id, line.question.id)
      line.guess == on_record.guess(db, resident_id, user.id, line.question.id)
        and if line.guess is not none and saved is some(current) {
          line.answer is some(shown)
            and shown.choice == current.reply.choice
            and if current.shares_words { shown.words == current.reply.words }
        }
    }
  }

  // An answer is never sent early, or once it's been struck out, or with words that are private.
  claim if succeeds {
    every line in result.lines {
      if line.answer is some(shown) {
        db.guesses.row((resident_id, user.id, line.question.id)) is not none
          and on_record.answer(db, resident_id, line.question.id) is some(current)
          and shown.choice == current.reply.choice
          and (current.shares_words or shown.words.is_empty())
      }
    }
  }

  // Whatever staff have done since, nobody reads words that the resident has stopped sharing.
  claim if succeeds {
    every line in result.lines {
      if line.answer is some(shown) and not shown.words.is_empty() {
        on_record.has_consent(db, resident_id, line.question.id, shown.words)
      }
    }
  }

  claim if succeeds {
    every line in result.lines {
      line.is_final == on_record.is_final(db, resident_id, user.id, line.question.id)
    }
  }

  // Nobody is shown an answer while they could still change their guess.
  claim if succeeds {
    every line in result.lines { line.answer is none or line.is_final }
  }

  relative = access.relative(db, user, resident_id)
  Form {
    name: relative.resident.name,
    short_name: residents.short_name(relative.resident),
    lines: questions.asked(db).map(question => FormLine {
      question,
      guess: access.own_guess(db, relative, question.id)?.reply,
      answer: access.revealed_answer(db, relative, question.id),
      is_final: access.is_guess_final(db, relative, question.id),
    }),
  }
}

export mutation give(
  user: User,
  edit db: State,
  edit tx: Tx,
  resident_id: Text,
  question_id: QuestionId,
  seen_guess: Seen<Reply?>,
  reply: Reply,
) {
  // A guess that's allowed is taken, and saved as it was sent.
  claim if succeeds {
    on_record.has_form(old db, user, resident_id)
      and on_record.guess(db, resident_id, user.id, question_id) == reply
  }

  claim if on_record.has_form(old db, user, resident_id)
      and not on_record.is_final(old db, resident_id, user.id, question_id)
      and seen_guess.value == on_record.guess(old db, resident_id, user.id, question_id)
      and (old db).questions.row(question_id) is some(question)
      and not question.is_retired
      and reply.fits(question.choices) {
    succeeds
  }

  // It's final at once just if an answer stands, however many have been struck out.
  claim if succeeds {
    on_record.is_final(db, resident_id, user.id, question_id)
      == (on_record.answer(db, resident_id, question_id) is not none)
  }

  // Nothing else is saved. secrecy.stet shows that the guess's count of missed answers stays
  // hidden.
  claim identical(db, State { ..old db, guesses: db.guesses })
  claim db.guesses.differs_only_at(old db.guesses, (resident_id, user.id, question_id))

  relative = access.relative(db, user, resident_id)
  check_may_change(db, relative, question_id, seen_guess)
  questions.check_reply(db, question_id, reply)
  answers_missed = access.answers_missed(db, relative, question_id)
  guess = Guess { reply, given_at: tx.now, answers_missed }
  db.guesses.put((resident_id, user.id, question_id), Private(user.id, guess))
}

export mutation take_back(
  user: User,
  edit db: State,
  resident_id: Text,
  question_id: QuestionId,
  seen_guess: Seen<Reply?>,
) {
  claim if succeeds {
    on_record.has_form(old db, user, resident_id)
      and db.guesses.row((resident_id, user.id, question_id)) is none
  }

  claim identical(db, State { ..old db, guesses: db.guesses })
  claim db.guesses.differs_only_at(old db.guesses, (resident_id, user.id, question_id))

  check_may_change(db, access.relative(db, user, resident_id), question_id, seen_guess)
  db.guesses.remove((resident_id, user.id, question_id))
}

fn check_may_change(db: State, relative: Relative, id: QuestionId, seen_guess: Seen<Reply?>) {
  if access.is_guess_final(db, relative, id) {
    name = residents.short_name(relative.resident)
    if access.revealed_answer(db, relative, id) is none {
      fail calls.invalid(struck_out_notice(name))
    }

    fail calls.invalid("{name} has answered this question, so your guess can't be changed now.")
  }

  seen_guess.check_unchanged(
    access.own_guess(db, relative, id)?.reply,
    "You've changed this guess somewhere else. Have another look, and try again.",
  )
}
