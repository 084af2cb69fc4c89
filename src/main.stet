// Starts the server, which embeds the built page. Its settings are HOST, PORT, HOSTS, DATA,
// STET_BEHIND_PROXY, ADMIN_EMAIL, ADMIN_PASSWORD and those in mail_settings.stet.

import cores
import settings
import system
import server/backend
import server/built_page
import server/compression
import server/config
import server/earlier_pages
import server/http
import server/members
import server/private_rows
import server/saved_state
import ./access
import ./guesses
import ./people
import ./questions
import ./reminders
import ./routes
import ./rules/entry_rules
import ./rules/guess_rules
import ./secrecy  // so that its claims are proved
import ./state { database }

// Only these functions can look inside a saved answer or guess.
claim never uses private_rows.read_as except [
  access.answer_log,
  access.answers_missed,
  access.guess,
  access.is_guess_final,
  access.own_guess,
  access.revealed_answer,
  entry_rules.enforce,
  guess_rules.enforce,
]

// The staff's readers need a `Staff`. A relative's are used only by calls that secrecy.stet covers.
claim never uses access.revealed_answer except [guesses.form, guesses.give, guesses.take_back]
claim never uses access.is_guess_final except [guesses.form, guesses.give, guesses.take_back]
claim never uses access.answers_missed except [guesses.give]
claim never uses access.own_guess except [guesses.form, guesses.give, guesses.take_back]

// `addressee` takes no caller, so it's only for a reminder that staff have asked for.
claim never uses access.addressee except [reminders.Request.save, reminders.deliver]

// Only these can give anyone a role. The first manager's account is always a new one.
claim never uses members.set_role except [people.give_role, people.add_first_admin]

fn main() {
  system.private_file_modes()  // so that this machine's other users can't read what it saves
  host = settings.host("HOST") else "127.0.0.1"
  port = settings.port("PORT") else 8080
  routes.config().validate(host)  // so that a bad setting stops it before it upgrades the data
  var page = built_page.load()
  with saved_state.Store = database.open(state.store_options) {
    // After a deploy, a returning visitor then downloads only what has changed in the scripts.
    earlier_pages.remember(edit page, database.upload_folder().path)
    people.add_first_admin()
    questions.add_standard_once()

    // Up to four cores serve requests. They share what's provided above, and each has its own
    // copy of anything that's created inside this call (stet doc SERVICE.cores).
    cores.each(config.core_count(port), _ => {
      http.serve(
        host,
        port,
        routes.config(),
        routes.identify,
        backend.error_response,
        store: database.upkeep(),
        router => {
          routes.add(edit router)

          router.public_page("GET /*", page)
          router.health("/healthz", () => true)
        },
        order: compression.Gzipped(),
      )
    })
  }
}
