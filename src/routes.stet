// The server's routes.
import server/backend
import server/http
import ./account
import ./account_mail
import ./boards
import ./handovers
import ./locks
import ./modules
import ./people
import ./reset
import ./sample
import ./shows
import ./signing
import ./state { database }

pub fn config() -> http.Config {
  http.Config {
    logged_params: ["id"],  // These are ids of shows, modules and members, and no secret.
  }
}

pub fn add(edit router: backend.Router) {
  account.add_routes(edit router)
  boards.add_routes(edit router)
  handovers.add_routes(edit router)
  locks.add_routes(edit router)
  modules.add_routes(edit router)
  people.add_routes(edit router)
  reset.add_routes(edit router)
  sample.add_routes(edit router)
  shows.add_routes(edit router)
  signing.add_routes(edit router)
  backend.add_sign_out(edit router, database)
  router.background(() => account_mail.send_links(database))
}

pub fn identify(request: backend.Credentials) -> backend.Identity {
  backend.identify(request, database.members())
}
