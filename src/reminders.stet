// The email that reminds a relative of the questions that they haven't guessed.
import calls
import error
import json { Json }
import smtp
import unicode
import server/backend { After, Staff, Tx }
import server/jobs
import server/mail
import server/members { Member }
import ./access
import ./account_mail
import ./mail_settings { Mailer }
import ./on_record
import ./questions
import ./residents
import ./state { database, QuestionId, State }

// All that a reminder says. `name` is the resident's.
pub data Reminder { email: Text, resident_id: Text, name: Text, headings: List<Text> }

// This never looks at the sheet. If it left out the lines that are known, a relative could tell
// which of their unguessed questions have an answer, an outcome or someone else's guess.
pub fn compose(db: State, account: Member?, resident_id: Str) -> Reminder {
  claim succeeds
    == (on_record.can_open_form(db, account, resident_id)
      and any id: QuestionId { on_record.is_unguessed(db, account, resident_id, id) })
  claim if succeeds {
    result.email == account?.name and result.resident_id == resident_id
  }

  // It has the heading of each question that they've yet to guess, and no other.
  claim if succeeds {
    every heading: Text {
      result.headings.has(heading) == any id: QuestionId {
        on_record.is_unguessed(db, account, resident_id, id)
          and db.questions.row(id)?.heading == heading
      }
    }
  }

  relative = access.addressee(db, account, resident_id)
  unguessed = questions.asked(db).filter(it => not access.has_guessed(db, relative, it.id))
  if unguessed.is_empty() { fail calls.invalid("There's nothing to remind them about.") }
  Reminder {
    email: relative.email,
    resident_id,
    name: residents.short_name(relative.resident),
    headings: unguessed.map(it => it.heading),
  }
}

// ## Asking for one

export mutation send(_: Staff, resident_id: Text, relative_id: Text) -> After<Request, ()> {
  account_mail.check_can_send()
  After(Request { resident_id, relative_id })
}

// The queue saves only these ids, since a relative may guess or lose the form while a mail waits.
data Request { resident_id: Text, relative_id: Text }

Request is Json { is_saved = true }

Request is backend.Change {
  fn save(self, _: Staff, edit db: State, edit tx: Tx) {
    claim identical(db, old db)
    claim if succeeds {
      on_record.can_open_form(db, (old tx).members.get(@relative_id), @resident_id)
    }

    _ = compose(db, tx.members.get(@relative_id), @resident_id)
    Outbox {}.add(edit tx, @relative_id, self)
  }
}

data Outbox {}

Outbox is jobs.Queue {
  name = "reminders"
  Value = Request
}

// ## Mailing it

// Runs until the server stops. `account_mail.send_links` logs what's wrong with the settings.
pub fn send_queued() {
  (mailer, site_url) = account_mail.read_settings() catch _ { return }
  Outbox {}.run_calls(database, :one_peer, job => deliver(mailer, site_url, job.value))
}

// If this fails, it's called again later.
fn deliver(mailer: Mailer, site_url: Href, request: Request) {
  // Each try goes to one address, which `compose` has just allowed for this request's resident.
  claim before mail.try_send_smtp_if(_, _, sent, _, _, _) {
    any compose(_, _, resident_id) returned allowed {
      resident_id == request.resident_id
        and sent.to.size == 1
        and sent.to[0].address == smtp.Address.parse_international(allowed.email)
        and sent.cc.is_empty()
        and sent.bcc.is_empty()
    }
  }

  reminder = request.reminder_now() else return
  message = reminder.as_mail(mailer.sender, site_url)

  // A relay may be slow, so look again just before it takes the mail.
  jobs.require_sent(
    mail.try_send_smtp_if(
      mailer.relay,
      "",
      message,
      confirm: () => request.reminder_now() == reminder,
    )
  )
}

// Returns none if the request would now be refused.
fn Request.reminder_now(self) -> Reminder? {
  account = database.members().get(@relative_id)
  compose(database.state(), account, @resident_id) catch _ { return none }
}

fn Reminder.as_mail(self, sender: smtp.Address, site_url: Href) -> smtp.Mail {
  address = smtp.Address.parse_international(@email)
    else fail jobs.give_up(error.other("a relative's address can't be mailed"))
  link: Href = "{site_url}/forms/{@resident_id}"
  headings = @headings.map(heading => on_one_line(heading)).join("\n")
  smtp.Mail {
    sender: smtp.Mailbox { name: "", address: sender },
    to: [smtp.Mailbox { name: "", address }],
    subject: "A few questions about {on_one_line(@name)}",
    text: "We'd value your guess on:\n{headings}\n\n{link}\n",
  }
}

// A name or a heading may have been pasted in with a tab, and no mail can have one in its subject.
fn on_one_line(text: Str) -> Text { unicode.split_where(text, is_break_or_control).join(" ") }

fn is_break_or_control(c: Char) -> Bool {
  unicode.category(c) is :control | :line_separator | :paragraph_separator
}
