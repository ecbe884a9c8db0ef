// The server's routes.
import server/backend
import server/http
import ./account
import ./account_mail
import ./board
import ./certificates
import ./corrections
import ./dispatch
import ./history
import ./member
import ./people
import ./reset
import ./roster
import ./statement
import ./state { database }

pub fn config() -> http.Config {
  http.Config {
    logged_params: ["id"],  // That's an account's id, which is no secret.
  }
}

pub fn add(edit router: backend.Router) {
  account.add_routes(edit router)
  board.add_routes(edit router)
  certificates.add_routes(edit router)
  corrections.add_routes(edit router)
  dispatch.add_routes(edit router)
  history.add_routes(edit router)
  member.add_routes(edit router)
  people.add_routes(edit router)
  reset.add_routes(edit router)
  roster.add_routes(edit router)
  statement.add_routes(edit router)
  backend.add_sign_out(edit router, database)
  router.background(() => account_mail.send_codes(database))
  router.background(() => account_mail.send_links(database))
}

// Says who sent each request.
pub fn identify(request: backend.Credentials) -> backend.Identity {
  backend.identify(request, database.members())
}
