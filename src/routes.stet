// The server's routes.
import server/backend
import server/http
import ./account
import ./account_mail
import ./agenda
import ./closing
import ./deadlines
import ./docket
import ./history
import ./invitations
import ./matters
import ./office
import ./people
import ./reset
import ./state { database }
import ./steps
import ./undo

// To keep one user from filling the server, add `calls_per_tenant` (`stet doc OVERLOAD`).
pub fn config() -> http.Config {
  http.Config {
    logged_params: ["id"],  // The log shows each mutation's id, so it mustn't be a secret.
  }
}

// A file's add_routes serves its queries and mutations.
pub fn add(edit router: backend.Router) {
  account.add_routes(edit router)
  agenda.add_routes(edit router)
  closing.add_routes(edit router)
  deadlines.add_routes(edit router)
  docket.add_routes(edit router)
  history.add_routes(edit router)
  invitations.add_routes(edit router)
  matters.add_routes(edit router)
  office.add_routes(edit router)
  people.add_routes(edit router)
  reset.add_routes(edit router)
  steps.add_routes(edit router)
  undo.add_routes(edit router)
  backend.add_sign_out(edit router, database)
  router.background(() => account_mail.send_links(database))
}

// Says who sent each request.
pub fn identify(request: backend.Credentials) -> backend.Identity {
  backend.identify(request, database.members())
}
