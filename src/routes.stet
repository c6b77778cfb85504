// The server's routes.
import server/backend
import server/http
import ./account
import ./account_mail
import ./catalog
import ./counter
import ./desk
import ./filling
import ./notices
import ./people
import ./rates
import ./released
import ./requests
import ./reset
import ./state { database }
import ./takings
import ./worksheets

// To keep one user from filling the server, add `calls_per_tenant` (`stet doc OVERLOAD`).
pub fn config() -> http.Config {
  http.Config {
    logged_params: ["id"],  // The log shows each mutation's id, so it mustn't be a secret.
  }
}

// A file's add_routes serves its queries and mutations.
pub fn add(edit router: backend.Router) {
  account.add_routes(edit router)
  catalog.add_routes(edit router)
  counter.add_routes(edit router)
  desk.add_routes(edit router)
  filling.add_routes(edit router)
  people.add_routes(edit router)
  rates.add_routes(edit router)
  released.add_routes(edit router)
  requests.add_routes(edit router)
  reset.add_routes(edit router)
  takings.add_routes(edit router)
  worksheets.add_routes(edit router)
  backend.add_sign_out(edit router, database)
  router.background(() => account_mail.send_codes(database))
  router.background(() => account_mail.send_links(database))
  router.background(() => notices.send_all())
}

// Says who sent each request.
pub fn identify(request: backend.Credentials) -> backend.Identity {
  backend.identify(request, database.members())
}
