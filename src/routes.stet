// The server's routes.
import server/backend
import server/http
import ./account
import ./account_mail
import ./carriers
import ./places
import ./grid
import ./moderation
import ./outlook
import ./own_places
import ./people
import ./reports
import ./reset
import ./state { database }
import ./ticks
import ./usage
import ./week

// `state.store_options` limits each account's changes. Nothing limits reads.
pub fn config() -> http.Config {
  http.Config {
    logged_params: ["id"],  // The log shows each mutation's id, so it mustn't be a secret.
  }
}

// A file's add_routes serves its queries and mutations.
pub fn add(edit router: backend.Router) {
  account.add_routes(edit router)
  carriers.add_routes(edit router)
  grid.add_routes(edit router)
  moderation.add_routes(edit router)
  outlook.add_routes(edit router)
  own_places.add_routes(edit router)
  places.add_routes(edit router)
  people.add_routes(edit router)
  reports.add_routes(edit router)
  reset.add_routes(edit router)
  ticks.add_routes(edit router)
  usage.add_routes(edit router)
  week.add_routes(edit router)
  backend.add_sign_out(edit router, database)
  router.background(() => account_mail.send_links(database))
}

// Says who sent each request.
pub fn identify(request: backend.Credentials) -> backend.Identity {
  backend.identify(request, database.members())
}
