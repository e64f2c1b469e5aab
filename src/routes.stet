// The server's routes.
import server/backend
import server/http
import ./account
import ./account_mail
import ./apartments
import ./bookings
import ./building
import ./failed_tries
import ./notices
import ./people
import ./reports
import ./reset
import ./spread
import ./state { database }
import ./survey
import ./timeline
import ./treatments

// To keep one user from filling the server, add `calls_per_tenant` (`stet doc OVERLOAD`).
pub fn config() -> http.Config {
  http.Config {
    logged_params: ["id"],  // The log shows each mutation's id, so it mustn't be a secret.
  }
}

// A file's add_routes serves its queries and mutations.
pub fn add(edit router: backend.Router) {
  account.add_routes(edit router)
  apartments.add_routes(edit router)
  bookings.add_routes(edit router)
  building.add_routes(edit router)
  failed_tries.add_routes(edit router)
  notices.add_routes(edit router)
  people.add_routes(edit router)
  reports.add_routes(edit router)
  reset.add_routes(edit router)
  spread.add_routes(edit router)
  survey.add_routes(edit router)
  timeline.add_routes(edit router)
  treatments.add_routes(edit router)
  backend.add_sign_out(edit router, database)
  router.background(() => account_mail.send_links(database))
}

// Says who sent each request.
pub fn identify(request: backend.Credentials) -> backend.Identity {
  backend.identify(request, database.members())
}
