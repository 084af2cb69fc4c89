// Every time that one resident has been asked one question, and what came of it.
import server/store
import ../share/outcomes { OutcomeKind }
import ../share/replies { Reply }
import ../share/timing { Timing }
import ./on_record

pub data Answer {
  reply: Reply,
  shares_words: Bool,  // Whether the resident is happy for family to read the reply's words.
  recorded_by: Text,
  recorded_at: Moment,
  struck_by: Text? = none,  // Whoever found that this was recorded by mistake.
  asked_as: Text? = none,   // Read this through `Question.wording_for`.
}

// An asking that got no answer.
pub data Outcome {
  kind: OutcomeKind,
  recorded_by: Text,
  recorded_at: Moment,
  struck_by: Text? = none,
  asked_as: Text,
  answers_before: Size,  // Its place among the answers, since two entries can have the same time.
}

// An entry is an answer or an outcome. They're in separate lists, so that nothing which reads
// answers can take an outcome for one. In each list, the oldest comes first.
pub data AnswerLog { answers: List<Answer> = [], outcomes: List<Outcome> = [] }

// Homes have saved their answers under this name since before there were outcomes.
pub AnswerLog is store.Row { answers as "entries" }

// People change their minds, so staff are prompted to ask again after 90 days.
const ask_again_after = 2_160h

// Someone who couldn't answer may manage it in 14 days.
const try_again_after = 336h

pub fn Answer.for_family(self) -> Reply {
  claim result.choice == @reply.choice
  claim if not @shares_words { result.words.is_empty() }

  if @shares_words { @reply } else { Reply { choice: @reply.choice } }
}

// The latest answer that hasn't been struck out. Its words are private if any later answer's are,
// since recording that one may be how the resident stopped sharing them.
pub fn AnswerLog.current(self) -> Answer? {
  claim (result is none) == (every it in @answers { it.struck_by is not none })
  claim if result is some(answer) {
    answer.struck_by is none and any i in 0..@answers.size {
      still_shared = every since in i..@answers.size { @answers[since].shares_words }
      answer == Answer { ..@answers[i], shares_words: still_shared }
        and every later in i + 1..@answers.size { @answers[later].struck_by is not none }
    }
  }

  position = try @answers.find_last_where(it => it.struck_by is none)
  shares_words = @answers[position..].all(it => it.shares_words)
  Answer { ..@answers[position], shares_words }
}

// The answers that a guess which is given now will have missed.
pub fn AnswerLog.missed_by_new_guess(self) -> Size {
  if @has_answer() { 0 } else { @answers.size }
}

// Whether an answer has stood at any time since a guess was given. Each answer stands when it's
// added, so this needs no clock.
pub fn AnswerLog.has_stood_since(self, answers_missed: Size) -> Bool {
  @answers.size > answers_missed or @has_answer()
}

pub fn AnswerLog.has_answer(self) -> Bool { @answers.any(it => it.struck_by is none) }

// The latest "Would rather not say" that stands.
pub fn AnswerLog.declined(self) -> Outcome? {
  @outcomes.last_where(it => it.kind is :rather_not_say and it.struck_by is none)
}

// The latest entry that stands, if that's an outcome.
pub fn AnswerLog.last_outcome(self) -> Outcome? {
  @outcomes[try @outcome_ending(@answers.size, @outcomes.size)]
}

// When each entry that stands was recorded.
pub fn AnswerLog.standing_times(self) -> List<Moment> {
  @answers.filter(it => it.struck_by is none).map(it => it.recorded_at)
    + @outcomes.filter(it => it.struck_by is none).map(it => it.recorded_at)
}

pub fn AnswerLog.timing(self, now: Moment) -> Timing {
  claim result.is_due() == on_record.is_due(self, now)
  claim (result is :nothing_stands) == not on_record.has_standing_entry(self)

  // However a history goes, no question is put off for more than 90 days after it was last asked.
  claim if (every it in @answers { now - it.recorded_at >= 24h * 90 })
      and (every it in @outcomes { now - it.recorded_at >= 24h * 90 }) {
    result is not :waiting
  }

  if @answers.any(it => it.struck_by is none and now - it.recorded_at < ask_again_after) {
    return :waiting
  }

  for position, it in @outcomes {
    if it.struck_by is none and now - it.recorded_at < @wait_after(position) { return :waiting }
  }

  if @has_answer() or @outcomes.any(it => it.struck_by is none) {
    :ask_again
  } else {
    :nothing_stands
  }
}

// The third "Couldn't answer" in a row waits as long as an answer does.
fn AnswerLog.wait_after(self, position: Size) -> Duration {
  require position < @outcomes.size
  claim result
    == if @outcomes[position].kind is :rather_not_say
        or on_record.is_third_in_a_row(self, position) {
          24h * 90
        } else {
          24h * 14
        }

  if @outcomes[position].kind is :rather_not_say { return ask_again_after }
  previous = @could_not_answer_before(position) else return try_again_after
  if @could_not_answer_before(previous) is none { try_again_after } else { ask_again_after }
}

// The position of the standing entry just before this outcome, if that's a "Couldn't answer".
fn AnswerLog.could_not_answer_before(self, position: Size) -> Size? {
  previous = try @outcome_ending(@outcomes[position].answers_before, position)
  if @outcomes[previous].kind is :could_not_answer { previous } else { none }
}

// The position of the latest entry that stands among the first so many of each kind, if that's an
// outcome.
fn AnswerLog.outcome_ending(self, answer_count: Size, outcome_count: Size) -> Size? {
  position = try @outcomes[..outcome_count].find_last_where(it => it.struck_by is none)
  answer = @answers[..answer_count].find_last_where(it => it.struck_by is none)
  if answer is some(i) and i >= @outcomes[position].answers_before { none } else { position }
}

// Whether `user_id` has only added answers in their own name to `earlier`, or struck some out.
pub fn AnswerLog.answers_follow(self, earlier: AnswerLog, user_id: Str, now: Moment) -> Bool {
  claim result
    == (@answers.size >= earlier.answers.size and every i, it in @answers {
      if i < earlier.answers.size {
        was = earlier.answers[i]
        it == was or (was.struck_by is none and it == Answer { ..was, struck_by: user_id })
      } else {
        it.recorded_by == user_id and it.recorded_at == now and it.struck_by is none
      }
    })

  if @answers.size < earlier.answers.size { return false }
  for i, it in @answers {
    is_allowed = match earlier.answers.get(i) {
      some(was) => it == was or it == Answer { ..was, struck_by: was.struck_by else user_id }
      none => it.recorded_by == user_id and it.recorded_at == now and it.struck_by is none
    }

    if not is_allowed { return false }
  }

  true
}

// The same for outcomes. A new one has to come after every answer.
pub fn AnswerLog.outcomes_follow(self, earlier: AnswerLog, user_id: Str, now: Moment) -> Bool {
  if @outcomes.size < earlier.outcomes.size { return false }
  for i, it in @outcomes {
    is_allowed = match earlier.outcomes.get(i) {
      some(was) => it == was or it == Outcome { ..was, struck_by: was.struck_by else user_id }
      none => it.recorded_by == user_id
        and it.recorded_at == now
        and it.struck_by is none
        and it.answers_before == @answers.size
    }

    if not is_allowed { return false }
  }

  true
}
