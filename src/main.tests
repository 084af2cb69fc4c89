// Scenes run the real main on a simulated network, disk and clock.
import server/scenarios
import ./account { signed_in }                        // so that stet eval has it
import ./answers { record_answer, record_no_answer }  // so that stet eval has it
import ./guesses { give_guess }                       // so that stet eval has it
import ./printing { edith_with_words }                // so that stet eval has it
import ./residents { admitted }                       // so that stet eval has it
import ./sheets { marsh_family }                      // so that stet eval has it

// Starts the server and runs a scene.
pub fn play(scene: fn()) {
  settings: [Str] = [
    "ADMIN_EMAIL=admin@example.com",
    "ADMIN_PASSWORD=a-password",
    "SMTP={scenarios.mail_relay_address("smtp")}",
    "MAIL_FROM=app@example.com",
    "SITE_URL=https://app.example",
  ]

  scenarios.run(main, settings: settings, scene)
}
