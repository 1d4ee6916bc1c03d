// The server's routes.
import server/backend
import server/http
import ./account
import ./account_mail
import ./commissions
import ./game
import ./hosting
import ./reset
import ./rugs
import ./sign_out
import ./state { database }
import ./workshops

pub fn config() -> http.Config {
  http.Config {
    logged_params: ["id"],  // The log shows each mutation's id, so it mustn't be a secret.
  }
}

// A file's add_routes serves its queries and mutations.
pub fn add(edit router: backend.Router) {
  account.add_routes(edit router)
  commissions.add_routes(edit router)
  game.add_routes(edit router)
  hosting.add_routes(edit router)
  reset.add_routes(edit router)
  rugs.add_routes(edit router)
  workshops.add_routes(edit router)
  sign_out.add_routes(edit router)
  router.background(() => account_mail.send_codes(database))
  router.background(() => account_mail.send_links(database))
}

// Says who sent each request.
pub fn identify(request: backend.Credentials) -> backend.Identity {
  backend.identify(request, database.members())
}
