// The server's routes.
import server/backend
import server/http
import ./account
import ./account_mail
import ./closures
import ./departures
import ./desk
import ./firings
import ./kiln
import ./letters
import ./missed_glazing
import ./people
import ./pieces
import ./reset
import ./roster
import ./shelves
import ./state { database }
import ./studio_settings
import ./upkeep

// To keep one user from filling the server, add `calls_per_tenant` (`stet doc OVERLOAD`).
pub fn config() -> http.Config {
  http.Config {
    logged_params: ["id"],  // The log shows each mutation's id, so it mustn't be a secret.
  }
}

// A file's add_routes serves its queries and mutations.
pub fn add(edit router: backend.Router) {
  account.add_routes(edit router)
  closures.add_routes(edit router)
  departures.add_routes(edit router)
  desk.add_routes(edit router)
  firings.add_routes(edit router)
  kiln.add_routes(edit router)
  people.add_routes(edit router)
  pieces.add_routes(edit router)
  reset.add_routes(edit router)
  roster.add_routes(edit router)
  shelves.add_routes(edit router)
  studio_settings.add_routes(edit router)
  upkeep.add_routes(edit router)
  backend.add_sign_out(edit router, database)
  router.background(() => account_mail.send_codes(database))
  router.background(() => account_mail.send_links(database))
  router.background(() => letters.send_letters())
  router.background(() => missed_glazing.watch())
}

// Says who sent each request.
pub fn identify(request: backend.Credentials) -> backend.Identity {
  backend.identify(request, database.members())
}
