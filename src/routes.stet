// The server's routes.
import server/backend
import server/http
import ./account
import ./account_mail
import ./amendments
import ./brands
import ./charges
import ./closing
import ./day_reports
import ./days
import ./people
import ./reset
import ./review
import ./roster_mail
import ./sheets
import ./state { database }
import ./statement_mail
import ./statements
import ./suggestions

// To keep one user from filling the server, add `calls_per_tenant` (`stet doc OVERLOAD`).
pub fn config() -> http.Config {
  http.Config {
    logged_params: ["id"],  // The log shows each mutation's id, so it mustn't be a secret.
  }
}

// A file's add_routes serves its queries and mutations.
pub fn add(edit router: backend.Router) {
  account.add_routes(edit router)
  amendments.add_routes(edit router)
  brands.add_routes(edit router)
  charges.add_routes(edit router)
  closing.add_routes(edit router)
  day_reports.add_routes(edit router)
  days.add_routes(edit router)
  people.add_routes(edit router)
  reset.add_routes(edit router)
  review.add_routes(edit router)
  sheets.add_routes(edit router)
  statements.add_routes(edit router)
  suggestions.add_routes(edit router)
  backend.add_sign_out(edit router, database)
  router.background(() => account_mail.send_links(database))
  router.background(() => statement_mail.send_all())
  router.background(() => roster_mail.send_all())
}

// Says who sent each request.
pub fn identify(request: backend.Credentials) -> backend.Identity {
  backend.identify(request, database.members())
}
