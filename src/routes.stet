// The server's routes.
import server/backend
import server/http
import ./account
import ./account_mail
import ./blockages
import ./closing
import ./credit
import ./crews
import ./diary
import ./pass
import ./people
import ./preview
import ./register
import ./reset
import ./review
import ./setup
import ./sheets
import ./state { database }
import ./statements

// To keep one user from filling the server, add `calls_per_tenant` (`stet doc OVERLOAD`).
pub fn config() -> http.Config {
  http.Config {
    logged_params: ["id"],  // The log shows each mutation's id, so it mustn't be a secret.
  }
}

// A file's add_routes serves its queries and mutations.
pub fn add(edit router: backend.Router) {
  account.add_routes(edit router)
  blockages.add_routes(edit router)
  closing.add_routes(edit router)
  credit.add_routes(edit router)
  crews.add_routes(edit router)
  diary.add_routes(edit router)
  pass.add_routes(edit router)
  people.add_routes(edit router)
  preview.add_routes(edit router)
  register.add_routes(edit router)
  reset.add_routes(edit router)
  review.add_routes(edit router)
  setup.add_routes(edit router)
  sheets.add_routes(edit router)
  statements.add_routes(edit router)
  backend.add_sign_out(edit router, database)
  router.background(() => account_mail.send_codes(database))
  router.background(() => account_mail.send_links(database))
}

// Says who sent each request.
pub fn identify(request: backend.Credentials) -> backend.Identity {
  backend.identify(request, database.members())
}
