// The server's routes.
import server/backend
import server/http
import ./account
import ./account_mail
import ./answers
import ./family
import ./guesses
import ./people
import ./questions
import ./reminders
import ./reset
import ./residents
import ./rounds
import ./sheets
import ./standings
import ./state { database }
import ./to_ask

// To keep one user from filling the server, add `calls_per_tenant` (`stet doc OVERLOAD`).
pub fn config() -> http.Config {
  http.Config {
    logged_params: ["id"],  // The log shows each mutation's id, so it mustn't be a secret.
  }
}

// A file's add_routes serves its queries and mutations.
pub fn add(edit router: backend.Router) {
  account.add_routes(edit router)
  answers.add_routes(edit router)
  family.add_routes(edit router)
  guesses.add_routes(edit router)
  people.add_routes(edit router)
  questions.add_routes(edit router)
  reminders.add_routes(edit router)
  reset.add_routes(edit router)
  residents.add_routes(edit router)
  rounds.add_routes(edit router)
  sheets.add_routes(edit router)
  standings.add_routes(edit router)
  to_ask.add_routes(edit router)
  backend.add_sign_out(edit router, database)
  router.background(() => account_mail.send_links(database))
  router.background(() => reminders.send_queued())
}

// Says who sent each request.
pub fn identify(request: backend.Credentials) -> backend.Identity {
  backend.identify(request, database.members())
}
