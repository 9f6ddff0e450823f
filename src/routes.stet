// The server's routes.
import server/backend
import server/http
import ./account
import ./account_mail
import ./entering
import ./home
import ./hosting
import ./people
import ./rematch
import ./reset
import ./riding
import ./standings
import ./state { database }
import ./talk
import ./turn_clock
import ./watching

pub fn config() -> http.Config {
  http.Config {
    logged_params: ["id"],  // The log shows each mutation's id, so it mustn't be a secret.
  }
}

// A file's add_routes serves its queries and mutations.
pub fn add(edit router: backend.Router) {
  account.add_routes(edit router)
  entering.add_routes(edit router)
  home.add_routes(edit router)
  hosting.add_routes(edit router)
  people.add_routes(edit router)
  rematch.add_routes(edit router)
  reset.add_routes(edit router)
  riding.add_routes(edit router)
  standings.add_routes(edit router)
  talk.add_routes(edit router)
  watching.add_routes(edit router)
  backend.add_sign_out(edit router, database)
  router.background(() => account_mail.send_codes(database))
  router.background(() => account_mail.send_links(database))
  turn_clock.add_job(edit router)
}

// Says who sent each request.
pub fn identify(request: backend.Credentials) -> backend.Identity {
  backend.identify(request, database.members())
}
