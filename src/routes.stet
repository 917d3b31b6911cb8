// The server's routes.
import system
import server/backend
import server/http
import ./account
import ./account_mail
import ./answer_mail
import ./answers
import ./lots
import ./offers
import ./people
import ./reset
import ./roofs
import ./state { database }

// To keep one user from filling the server, add `calls_per_tenant` (`stet doc OVERLOAD`).
pub fn config() -> http.Config {
  http.Config {
    logged_params: ["id"],  // The log shows each mutation's id, so it mustn't be a secret.
  }
}

// A file's add_routes serves its queries and mutations.
pub fn add(edit router: backend.Router) {
  account.add_routes(edit router)
  answers.add_routes(edit router)
  lots.add_routes(edit router)
  offers.add_routes(edit router)

  // Disabling a roofer rewrites all their waiting offers in one change, and only staff call these.
  unhurried = http.Options { memory: system.no_limit, cpu: 60s }
  router.with(unhurried, group => people.add_routes(edit group))

  reset.add_routes(edit router)
  roofs.add_routes(edit router)
  backend.add_sign_out(edit router, database)
  router.background(() => account_mail.send_codes(database))
  router.background(() => account_mail.send_links(database))
  router.background(() => answer_mail.send_queued())
}

// Says who sent each request.
pub fn identify(request: backend.Credentials) -> backend.Identity {
  backend.identify(request, database.members())
}
