// The server's routes.
import server/backend
import server/http
import ./account
import ./account_mail
import ./classes
import ./people
import ./reset
import ./state { database }
import ./examples
import ./exercises
import ./authoring
import ./attempts
import ./coursework
import ./practice
import ./results
import ./gradebook

pub fn config() -> http.Config {
  http.Config {
    logged_params: ["id"],  // The log shows each mutation's id, so it mustn't be a secret.
  }
}

pub fn add(edit router: backend.Router) {
  account.add_routes(edit router)
  attempts.add_routes(edit router)
  authoring.add_routes(edit router)
  classes.add_routes(edit router)
  coursework.add_routes(edit router)
  examples.add_routes(edit router)
  exercises.add_routes(edit router)
  gradebook.add_routes(edit router)
  people.add_routes(edit router)
  practice.add_routes(edit router)
  reset.add_routes(edit router)
  results.add_routes(edit router)
  backend.add_sign_out(edit router, database)
  router.background(() => account_mail.send_codes(database))
  router.background(() => account_mail.send_links(database))
}

// Says who sent each request.
pub fn identify(request: backend.Credentials) -> backend.Identity {
  backend.identify(request, database.members())
}
