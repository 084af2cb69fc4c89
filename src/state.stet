// What the server saves, and the rules that it follows. Rows are held in memory, and each change is
// synced to a log on disk before the reply is sent.
import server/members
import server/private_rows { Private }
import server/saved_state
import server/store
import ../share/replies { Reply }
import ../share/topics { Topic }
import ./answer_log { Answer, AnswerLog }
import ./on_record
import ./roles { Role }
import ./rules/account_rules
import ./rules/entry_rules
import ./rules/guess_rules
import ./rules/question_rules
import ./rules/resident_rules

// A form shows the message that follows each `where`.
pub type UserName = Text
  where not it.is_blank() and it.char_count() <= 100, "Enter a name of up to 100 characters."

pub type Nickname = Text where it.char_count() <= 40, "Keep this to 40 characters."
pub type Room = Text where it.char_count() <= 20, "Keep the room to 20 characters."

// `known_as` is what the resident likes to be called, and may be blank.
pub data Profile { name: UserName, known_as: Nickname = "", room: Room = "" }

pub data Resident { profile: Profile, has_left: Bool = false }

pub type QuestionId = Int

pub type Heading = Text
  where not it.is_blank() and it.char_count() <= 40, "Enter a heading of up to 40 characters."

pub type Wording = Text
  where not it.is_blank() and it.char_count() <= 200, "Enter a question of up to 200 characters."

pub type Choices = List<Text>
  where 2 <= it.size <= 8 and it.all(choice => choice.char_count() <= 40)

pub data Question {
  topic: Topic,
  heading: Heading,
  wording: Wording,
  choices: Choices,
  is_retired: Bool = false,
  first_wording: Wording? = none,  // This is set when the question is first reworded.
  times_reworded: Int = 0,
}

pub fn Question.original_wording(self) -> Wording { @first_wording else @wording }

// What the resident was asked. An answer that doesn't say is from before any question could be
// reworded.
pub fn Question.wording_for(self, answer: Answer) -> Text {
  answer.asked_as else @original_wording()
}

pub type Relationship = Text
  where not it.is_blank() and it.char_count() <= 40,
    "Say how they're related, in up to 40 characters."

pub data Kinship { relationship: Relationship }

pub data KinshipIndexes { relative: store.Index<Text> }

pub KinshipIndexes is store.Indexes<(Text, Text), Kinship> {
  fn add_keys(edit self, key: (Text, Text), _kinship: Kinship) { @relative.add(key.1) }
}

pub data Guess {
  reply: Reply,
  given_at: Moment,

  // How many answers had been recorded when this was given, if all of them were struck out by then.
  // Those don't make it final. It's 0 if an answer stood, and in a guess from before this was
  // saved.
  answers_missed: Size = 0,
}

pub type State {
  // By user id. Show these to others, and not email addresses.
  pub names: store.Table<Text, UserName> = store.Table(),
  pub residents: store.Table<Text, Resident> = store.Table(),  // by id
  pub questions: store.Table<QuestionId, Question> = store.Table(),

  // By resident and relative.
  pub family: store.Table<(Text, Text), Kinship, store.InMemory, KinshipIndexes> = store.Table(),

  // By resident and question. Each row's owner is the resident.
  pub answers: store.Table<(Text, QuestionId), Private<AnswerLog>> = store.Table(),

  // By resident, relative and question. Each row's owner is the relative.
  pub guesses: store.Table<(Text, Text, QuestionId), Private<Guess>> = store.Table(),
}

pub State is store.Tables

pub const database = saved_state.Database<State>.new()

// Users sign in with an email address that they've shown is theirs. Their session is in a cookie.
pub const store_options: saved_state.Options = saved_state.Options {
  members: members.Options {
    token_transport: :cookie,
    names: :confirmed_emails,
    // This lets one manager remove another who has left.
    top_role: Role.manager.rank(),
  },
}

pub State is saved_state.Stored {
  keeps_members = true
  keeps_jobs = true
  staff_role = Role.carer.rank()  // The lowest rank for an export that takes `Staff`.

  // This runs after every change, whichever mutation or job made it. If a rule is broken, nothing
  // is saved. Each file in rules/ has one subject's, and a `proved require` there also shows that
  // no mutation can break its rule.
  fn rules(before: State, after: State, edit tx: saved_state.Tx) {
    // A new table won't compile until it's listed here, so give it some rules.
    State { names: _, residents: _, family: _, questions: _, answers: _, guesses: _ } = after
    account_rules.enforce(before, after, edit tx)
    resident_rules.enforce(before, after, edit tx)
    question_rules.enforce(before, after, edit tx)
    entry_rules.enforce(before, after, edit tx)
    guess_rules.enforce(before, after, edit tx)

    // No change to the answers can open a final guess again, either. This line has to stay here,
    // since only a function that has a `proved require` of its own passes on those that it calls.
    if not tx.skips_proof {
      proved require if on_record.missed_answers_are_struck(before) {
        on_record.missed_answers_are_struck(after) and on_record.final_guesses_stay(before, after)
      }
    }
  }
}
