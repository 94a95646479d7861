// The server's routes.
import server/backend
import server/http
import ./account
import ./account_mail
import ./answers
import ./checking
import ./choirs
import ./conductors
import ./contents
import ./corrections
import ./people
import ./printings
import ./programmes
import ./progress
import ./reports
import ./reset
import ./rulings
import ./sheets
import ./songs
import ./state { database }
import ./ticks

// To keep one user from filling the server, add `calls_per_tenant` (`stet doc OVERLOAD`).
pub fn config() -> http.Config {
  http.Config {
    logged_params: ["id"],  // The log shows each mutation's id, so it mustn't be a secret.
  }
}

// A file's add_routes serves its queries and mutations.
pub fn add(edit router: backend.Router) {
  account.add_routes(edit router)
  answers.add_routes(edit router)
  checking.add_routes(edit router)
  choirs.add_routes(edit router)
  conductors.add_routes(edit router)
  contents.add_routes(edit router)
  corrections.add_routes(edit router)
  people.add_routes(edit router)
  printings.add_routes(edit router)
  programmes.add_routes(edit router)
  progress.add_routes(edit router)
  reports.add_routes(edit router)
  reset.add_routes(edit router)
  rulings.add_routes(edit router)
  sheets.add_routes(edit router)
  songs.add_routes(edit router)
  ticks.add_routes(edit router)
  backend.add_sign_out(edit router, database)
  router.background(() => account_mail.send_codes(database))
  router.background(() => account_mail.send_links(database))
}

// Says who sent each request.
pub fn identify(request: backend.Credentials) -> backend.Identity {
  backend.identify(request, database.members())
}
