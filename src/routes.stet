// The server's routes.
import server/backend
import server/http
import ./account
import ./account_mail
import ./activity
import ./book
import ./corrections
import ./countries
import ./participation
import ./people
import ./places
import ./report
import ./requests
import ./reset
import ./samples
import ./sheets
import ./state { database }
import ./steps
import ./survey

// To keep one user from filling the server, add `calls_per_tenant` (`stet doc OVERLOAD`).
pub fn config() -> http.Config {
  http.Config {
    logged_params: ["id"],  // The log shows each mutation's id, so it mustn't be a secret.
  }
}

// A file's add_routes serves its queries and mutations.
pub fn add(edit router: backend.Router) {
  account.add_routes(edit router)
  activity.add_routes(edit router)
  book.add_routes(edit router)
  corrections.add_routes(edit router)
  countries.add_routes(edit router)
  participation.add_routes(edit router)
  people.add_routes(edit router)
  places.add_routes(edit router)
  report.add_routes(edit router)
  requests.add_routes(edit router)
  reset.add_routes(edit router)
  samples.add_routes(edit router)
  sheets.add_routes(edit router)
  steps.add_routes(edit router)
  survey.add_routes(edit router)
  backend.add_sign_out(edit router, database)
  router.background(() => account_mail.send_links(database))
}

// Says who sent each request.
pub fn identify(request: backend.Credentials) -> backend.Identity {
  backend.identify(request, database.members())
}
