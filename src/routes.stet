// The server's routes.
import server/backend
import server/http
import ./account
import ./account_mail
import ./board
import ./bookings
import ./clients
import ./fitting
import ./letter_sending
import ./moves
import ./people
import ./preferences
import ./reset
import ./state { database }
import ./therapists
import ./treatments
import ./visits
import ./way_booking

// To keep one user from filling the server, add `calls_per_tenant` (`stet doc OVERLOAD`).
pub fn config() -> http.Config {
  http.Config {
    logged_params: ["id"],  // The log shows each mutation's id, so it mustn't be a secret.
  }
}

// A file's add_routes serves its queries and mutations.
pub fn add(edit router: backend.Router) {
  account.add_routes(edit router)
  board.add_routes(edit router)
  bookings.add_routes(edit router)
  clients.add_routes(edit router)
  fitting.add_routes(edit router)
  moves.add_routes(edit router)
  people.add_routes(edit router)
  preferences.add_routes(edit router)
  reset.add_routes(edit router)
  therapists.add_routes(edit router)
  treatments.add_routes(edit router)
  visits.add_routes(edit router)
  way_booking.add_routes(edit router)
  backend.add_sign_out(edit router, database)
  router.background(() => account_mail.send_codes(database))
  router.background(() => account_mail.send_links(database))
  router.background(() => letter_sending.send_letters())
}

// Says who sent each request.
pub fn identify(request: backend.Credentials) -> backend.Identity {
  backend.identify(request, database.members())
}
