// The server's routes.
import server/backend
import server/http
import ./account
import ./account_mail
import ./board
import ./bookings
import ./candidates
import ./cards
import ./gear
import ./logbook
import ./people
import ./program_time
import ./reset
import ./reviews
import ./roster
import ./schedule
import ./state { database }
import ./trip_checks
import ./trips

// To keep one user from filling the server, add `calls_per_tenant` (`stet doc OVERLOAD`).
pub fn config() -> http.Config {
  http.Config {
    logged_params: ["id"],  // The log shows each mutation's id, so it mustn't be a secret.
  }
}

// A file's add_routes serves its queries and mutations.
pub fn add(edit router: backend.Router) {
  account.add_routes(edit router)
  board.add_routes(edit router)
  bookings.add_routes(edit router)
  candidates.add_routes(edit router)
  cards.add_routes(edit router)
  gear.add_routes(edit router)
  logbook.add_routes(edit router)
  people.add_routes(edit router)
  program_time.add_routes(edit router)
  reset.add_routes(edit router)
  reviews.add_routes(edit router)
  roster.add_routes(edit router)
  schedule.add_routes(edit router)
  trip_checks.add_routes(edit router)
  trips.add_routes(edit router)
  backend.add_sign_out(edit router, database)
  router.background(() => account_mail.send_codes(database))
  router.background(() => account_mail.send_links(database))
}

// Says who sent each request.
pub fn identify(request: backend.Credentials) -> backend.Identity {
  backend.identify(request, database.members())
}
