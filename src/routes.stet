// The server's routes.
import server/backend
import server/http
import ./account
import ./account_mail
import ./allowance
import ./attention
import ./booking
import ./canceling
import ./closing
import ./days_away
import ./drives
import ./fees
import ./guides
import ./leaving
import ./line
import ./marks
import ./pay
import ./people
import ./record
import ./register
import ./reset
import ./state { database }

// To keep one user from filling the server, add `calls_per_tenant` (`stet doc OVERLOAD`).
pub fn config() -> http.Config {
  http.Config {
    logged_params: ["id"],  // The log shows each mutation's id, so it mustn't be a secret.
  }
}

// A file's add_routes serves its queries and mutations.
pub fn add(edit router: backend.Router) {
  account.add_routes(edit router)
  allowance.add_routes(edit router)
  attention.add_routes(edit router)
  booking.add_routes(edit router)
  canceling.add_routes(edit router)
  closing.add_routes(edit router)
  days_away.add_routes(edit router)
  drives.add_routes(edit router)
  fees.add_routes(edit router)
  guides.add_routes(edit router)
  leaving.add_routes(edit router)
  line.add_routes(edit router)
  marks.add_routes(edit router)
  pay.add_routes(edit router)
  people.add_routes(edit router)
  record.add_routes(edit router)
  register.add_routes(edit router)
  reset.add_routes(edit router)
  backend.add_sign_out(edit router, database)
  router.background(() => account_mail.send_codes(database))
  router.background(() => account_mail.send_links(database))
}

// Says who sent each request.
pub fn identify(request: backend.Credentials) -> backend.Identity {
  backend.identify(request, database.members())
}
