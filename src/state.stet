// What the server saves, and the rules that it follows. Rows are held in memory, and each change is
// synced to a log on disk before the reply is sent.
import server/members
import server/private_rows { Private }
import server/saved_state
import server/store
import ../share/replies { Reply }
import ../share/topics { Topic }
import ./answer_log { Answer, AnswerLog }
import ./on_record
import ./roles { Role }
import ./rules

// A form shows the message that follows each `where`.
pub type UserName = Text
  where not it.is_blank() and it.char_count() <= 100, "Enter a name of up to 100 characters."

pub type Nickname = Text where it.char_count() <= 40, "Keep this to 40 characters."
pub type Room = Text where it.char_count() <= 20, "Keep the room to 20 characters."

// `known_as` is what the resident likes to be called, and may be blank.
pub data Profile { name: UserName, known_as: Nickname = "", room: Room = "" }

pub data Resident { profile: Profile, has_left: Bool = false }

pub type QuestionId = Int

pub type Heading = Text
  where not it.is_blank() and it.char_count() <= 40, "Enter a heading of up to 40 characters."

pub type Wording = Text
  where not it.is_blank() and it.char_count() <= 200, "Enter a question of up to 200 characters."

pub type Choices = List<Text>
  where 2 <= it.size <= 8 and it.all(choice => choice.char_count() <= 40)

pub data Question {
  topic: Topic,
  heading: Heading,
  wording: Wording,
  choices: Choices,
  is_retired: Bool = false,
  first_wording: Wording? = none,  // This is set when the question is first reworded.
  times_reworded: Int = 0,
}

pub fn Question.original_wording(self) -> Wording { @first_wording else @wording }

// What the resident was asked. An answer that doesn't say is from before any question could be
// reworded.
pub fn Question.wording_for(self, answer: Answer) -> Text {
  answer.asked_as else @original_wording()
}

pub type Relationship = Text
  where not it.is_blank() and it.char_count() <= 40,
    "Say how they're related, in up to 40 characters."

pub data Kinship { relationship: Relationship }

pub data KinshipIndexes { relative: store.Index<Text> }

pub KinshipIndexes is store.Indexes<(Text, Text), Kinship> {
  fn add_keys(edit self, key: (Text, Text), _kinship: Kinship) { @relative.add(key.1) }
}

pub data Guess {
  reply: Reply,
  given_at: Moment,

  // How many answers had been recorded when this was given, if all of them were struck out by then.
  // Those don't make it final. It's 0 if an answer stood, and in a guess from before this was
  // saved.
  answers_missed: Size = 0,
}

pub type State {
  // By user id. Show these to others, and not email addresses.
  pub names: store.Table<Text, UserName> = store.Table(),
  pub residents: store.Table<Text, Resident> = store.Table(),  // by id
  pub questions: store.Table<QuestionId, Question> = store.Table(),

  // By resident and relative.
  pub family: store.Table<(Text, Text), Kinship, store.InMemory, KinshipIndexes> = store.Table(),

  // By resident and question. Each row's owner is the resident.
  pub answers: store.Table<(Text, QuestionId), Private<AnswerLog>> = store.Table(),

  // By resident, relative and question. Each row's owner is the relative.
  pub guesses: store.Table<(Text, Text, QuestionId), Private<Guess>> = store.Table(),
}

pub State is store.Tables

pub const database = saved_state.Database<State>.new()

// Users sign in with an email address that they've shown is theirs. Their session is in a cookie.
pub const store_options: saved_state.Options = saved_state.Options {
  members: members.Options {
    token_transport: :cookie,
    names: :confirmed_emails,
    // This lets one manager remove another who has left.
    top_role: Role.manager.rank(),
  },
}

pub State is saved_state.Stored {
  keeps_members = true
  keeps_jobs = true
  staff_role = Role.carer.rank()  // The lowest rank for an export that takes `Staff`.

  // This runs after every change, whichever mutation or job made it. If a rule is broken, nothing
  // is saved. Each `proved require` also shows that no mutation can break its rule.
  fn rules(before: State, after: State, edit tx: saved_state.Tx) {
    // A new table won't compile until it's listed here.
    State { names, residents, questions, family, answers, guesses: _ } = after
    is_staff = tx.role >= Role.carer.rank()

    only_own_name = names.all_changes(before.names, (id, _, _) => id == tx.user_id)
    tx.guard_rule("only staff can set someone else's name", only_own_name or is_staff)
    tx.guard_rule("staff never become relatives", rules.staff_stay_staff(before, tx))
    tx.guard_rule("relatives never become staff", rules.relatives_stay_relatives(before, tx))
    tx.guard_rule("staff never join a family", rules.no_staff_join_a_family(before, after, tx))
    tx.guard_rule("an account keeps a name", rules.accounts_keep_their_names(before, after, tx))

    by_staff = is_staff or rules.records_are_unchanged(before, after)
    kept_by_staff = tx.keeps_rule("only staff change a resident's records", by_staff)
    proved require kept_by_staff

    // Their answers would stay in the store, but nobody could reach them.
    residents_stay = residents.all_changes(before.residents, (_, _, row) => row is not none)
    kept_residents = tx.keeps_rule("a resident is never removed", residents_stay)
    proved require kept_residents

    // Their guesses are labelled with it. To correct one, staff remove them and invite them again.
    kin_stay = family.all_changes(before.family, (_, was, now) => {
      was is none or now is none or was == now
    })

    kept_kin = tx.keeps_rule("a relationship is never rewritten", kin_stay)
    proved require kept_kin

    // The server adds the standard questions to a new home, before it takes any requests.
    may_choose = tx.role >= Role.manager.rank() or before.questions.size() == 0
    by_manager = questions.all_changes(before.questions, (_, _, _) => may_choose)
    kept_by_manager = tx.keeps_rule("only a manager changes the questions", by_manager)
    proved require kept_by_manager

    are_same = rules.questions_stay_the_same(before, after)
    kept_same = tx.keeps_rule("a question keeps its choices, place and first wording", are_same)
    proved require kept_same

    says_wording = rules.added_answers_say_what_was_asked(before, after)
    kept_wording = tx.keeps_rule("an answer says what was asked", says_wording)
    proved require kept_wording

    answers_stay = answers.all_changes(before.answers, (_, _, row) => row is not none)
    kept_answers = tx.keeps_rule("an answer's history is never removed", answers_stay)
    proved require kept_answers

    is_honest = rules.answers_only_grow(before, after, tx.user_id, tx.now)
    kept_honest = tx.keeps_rule("an answer says who recorded it, and is never rewritten", is_honest)
    proved require kept_honest

    says_asked = rules.added_outcomes_say_what_was_asked(before, after)
    kept_asked = tx.keeps_rule("an outcome says what was asked", says_asked)
    proved require kept_asked

    only_grow = rules.outcomes_only_grow(before, after, tx.user_id, tx.now)
    kept_outcomes =
      tx.keeps_rule("an outcome says who recorded it, and is never rewritten", only_grow)
    proved require kept_outcomes

    kept_fit = tx.keeps_rule("a reply fits its question", rules.added_replies_fit(before, after))
    proved require kept_fit

    // A proof starts from any rows at all, so it can't know this of the answers that were there.
    tx.guard_rule("every answer fits its question", rules.all_answers_fit(before, after))

    are_own = rules.guesses_are_own(before, after, tx.user_id)
    kept_own = tx.keeps_rule("a relative changes only their own guesses at their own form", are_own)
    proved require kept_own

    by_relative = not is_staff or after.guesses.all_changes(before.guesses, (_, _, _) => false)
    kept_by_relative = tx.keeps_rule("staff never give or change a guess", by_relative)
    proved require kept_by_relative

    lives_here = rules.replies_are_for_those_living_here(before, after)
    kept_here = tx.keeps_rule("answers and guesses stop when a resident leaves", lives_here)
    proved require kept_here

    stays_final = rules.final_guesses_are_unchanged(before, after)
    kept_final = tx.keeps_rule("a final guess is never changed or taken back", stays_final)
    proved require kept_final

    counts_right = rules.guesses_count_what_they_missed(before, after)
    kept_count = tx.keeps_rule("a guess only misses answers that are all struck out", counts_right)
    proved require kept_count

    // No change to the answers can open a final guess again, either.
    if not tx.skips_proof {
      proved require if on_record.missed_answers_are_struck(before) {
        on_record.missed_answers_are_struck(after) and on_record.final_guesses_stay(before, after)
      }
    }
  }
}
