// The server's routes.
import server/backend
import server/http
import ./absences
import ./account
import ./account_mail
import ./appeals
import ./deductions
import ./donors
import ./giving
import ./letters
import ./payroll
import ./people
import ./promised
import ./receiving
import ./reset
import ./state { database }

// To keep one user from filling the server, add `calls_per_tenant` (`stet doc OVERLOAD`).
pub fn config() -> http.Config {
  http.Config {
    logged_params: ["id"],  // The log shows each mutation's id, so it mustn't be a secret.
  }
}

// A file's add_routes serves its queries and mutations.
pub fn add(edit router: backend.Router) {
  absences.add_routes(edit router)
  account.add_routes(edit router)
  appeals.add_routes(edit router)
  deductions.add_routes(edit router)
  donors.add_routes(edit router)
  giving.add_routes(edit router)
  payroll.add_routes(edit router)
  people.add_routes(edit router)
  promised.add_routes(edit router)
  receiving.add_routes(edit router)
  reset.add_routes(edit router)
  backend.add_sign_out(edit router, database)
  router.background(() => account_mail.send_links(database))
  router.background(() => letters.send_all())
}

// Says who sent each request.
pub fn identify(request: backend.Credentials) -> backend.Identity {
  backend.identify(request, database.members())
}
