// The server's routes.
import server/backend
import server/http
import ./account
import ./account_mail
import ./amendments
import ./board
import ./compensation
import ./decisions
import ./history
import ./leave
import ./my_duties
import ./people
import ./planning
import ./policy
import ./recall
import ./requests
import ./review
import ./reset
import ./roster_mail
import ./state { database }
import ./waiting

pub fn config() -> http.Config {
  http.Config {
    logged_params: ["id"],  // The log shows each mutation's id, so it mustn't be a secret.
  }
}

// A file's add_routes serves its queries and mutations.
pub fn add(edit router: backend.Router) {
  account.add_routes(edit router)
  amendments.add_routes(edit router)
  board.add_routes(edit router)
  compensation.add_routes(edit router)
  decisions.add_routes(edit router)
  history.add_routes(edit router)
  leave.add_routes(edit router)
  my_duties.add_routes(edit router)
  people.add_routes(edit router)
  planning.add_routes(edit router)
  policy.add_routes(edit router)
  recall.add_routes(edit router)
  requests.add_routes(edit router)
  review.add_routes(edit router)
  reset.add_routes(edit router)
  waiting.add_routes(edit router)
  backend.add_sign_out(edit router, database)
  router.background(() => account_mail.send_links(database))
  router.background(() => roster_mail.send_changes())
  router.background(() => roster_mail.send_answers())
}

// Says who sent each request.
pub fn identify(request: backend.Credentials) -> backend.Identity {
  backend.identify(request, database.members())
}
