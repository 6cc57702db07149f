// The server's routes.
import server/backend
import server/http
import ./account
import ./account_mail
import ./doors
import ./draws
import ./people
import ./polls
import ./progress
import ./reset
import ./results
import ./sample
import ./stages
import ./state { database }
import ./team
import ./visits

// To keep one user from filling the server, add `calls_per_tenant` (`stet doc OVERLOAD`).
pub fn config() -> http.Config {
  http.Config {
    logged_params: ["id"],  // The log shows each mutation's id, so it mustn't be a secret.
  }
}

// A file's add_routes serves its queries and mutations.
pub fn add(edit router: backend.Router) {
  account.add_routes(edit router)
  doors.add_routes(edit router)
  draws.add_routes(edit router)
  people.add_routes(edit router)
  polls.add_routes(edit router)
  progress.add_routes(edit router)
  reset.add_routes(edit router)
  results.add_routes(edit router)
  team.add_routes(edit router)
  router.with(http.Options { max_body: visits.max_request_bytes }, visiting => {
    visits.add_routes(edit visiting)
  })

  router.with(http.Options { max_body: sample.max_request_bytes }, planning => {
    sample.add_routes(edit planning)
    stages.add_routes(edit planning)
  })

  backend.add_sign_out(edit router, database)
  router.background(() => account_mail.send_links(database))
}

// Says who sent each request.
pub fn identify(request: backend.Credentials) -> backend.Identity {
  backend.identify(request, database.members())
}
