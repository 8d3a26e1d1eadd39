// The server's routes.
import server/backend
import server/http
import ./account
import ./account_mail
import ./amendments
import ./cases
import ./claims
import ./client_invention
import ./docket
import ./exercises
import ./head_start
import ./history
import ./inventions
import ./library
import ./management
import ./overview
import ./people
import ./progress
import ./reset
import ./reviews
import ./rivals
import ./rulings
import ./state { database }
import ./vocabulary

// To keep one user from filling the server, add `calls_per_tenant` (`stet doc OVERLOAD`).
pub fn config() -> http.Config {
  http.Config {
    logged_params: ["id"],  // The log shows each mutation's id, so it mustn't be a secret.
  }
}

// A file's add_routes serves its queries and mutations.
pub fn add(edit router: backend.Router) {
  account.add_routes(edit router)
  amendments.add_routes(edit router)
  cases.add_routes(edit router)
  claims.add_routes(edit router)
  client_invention.add_routes(edit router)
  docket.add_routes(edit router)
  exercises.add_routes(edit router)
  head_start.add_routes(edit router)
  history.add_routes(edit router)
  inventions.add_routes(edit router)
  library.add_routes(edit router)
  management.add_routes(edit router)
  overview.add_routes(edit router)
  people.add_routes(edit router)
  progress.add_routes(edit router)
  reset.add_routes(edit router)
  reviews.add_routes(edit router)
  rivals.add_routes(edit router)
  rulings.add_routes(edit router)
  vocabulary.add_routes(edit router)
  backend.add_sign_out(edit router, database)
  router.background(() => account_mail.send_codes(database))
  router.background(() => account_mail.send_links(database))
}

// Says who sent each request.
pub fn identify(request: backend.Credentials) -> backend.Identity {
  backend.identify(request, database.members())
}
