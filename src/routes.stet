// The server's routes.
import server/backend
import server/http
import ./account
import ./account_mail
import ./drafting
import ./forms
import ./meetings
import ./notices
import ./people
import ./poll
import ./proxies
import ./register
import ./reset
import ./resolutions
import ./results
import ./state { database }
import ./turnout
import ./voting

// To keep one user from filling the server, add `calls_per_tenant` (`stet doc OVERLOAD`).
pub fn config() -> http.Config {
  http.Config {
    logged_params: ["id"],  // The log shows each mutation's id, so it mustn't be a secret.
  }
}

// A file's add_routes serves its queries and mutations.
pub fn add(edit router: backend.Router) {
  account.add_routes(edit router)
  drafting.add_routes(edit router)
  forms.add_routes(edit router)
  meetings.add_routes(edit router)
  people.add_routes(edit router)
  poll.add_routes(edit router)
  proxies.add_routes(edit router)
  register.add_routes(edit router)
  reset.add_routes(edit router)
  resolutions.add_routes(edit router)
  results.add_routes(edit router)
  turnout.add_routes(edit router)
  voting.add_routes(edit router)
  backend.add_sign_out(edit router, database)
  router.background(() => notices.send_all())
  router.background(() => poll.close_when_due())
  router.background(() => account_mail.send_links(database))
}

// Says who sent each request.
pub fn identify(request: backend.Credentials) -> backend.Identity {
  backend.identify(request, database.members())
}
