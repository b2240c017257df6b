// The server's routes.
import server/backend
import server/http
import server/verbs { Verbs }
import ./account
import ./account_mail
import ./people
import ./photos
import ./raising
import ./register
import ./reporting
import ./request_mail
import ./requesting
import ./requests
import ./reset
import ./runs
import ./signing
import ./state { database }
import ./timeline

// To keep one user from filling the server, add `calls_per_tenant` (`stet doc OVERLOAD`).
pub fn config() -> http.Config {
  http.Config {
    logged_params: ["id"],  // The log shows each mutation's id, so it mustn't be a secret.
  }
}

// A file's add_routes serves its queries and mutations.
pub fn add(edit router: backend.Router) {
  account.add_routes(edit router)
  people.add_routes(edit router)
  photos.add_routes(edit router)
  raising.add_routes(edit router)
  register.add_routes(edit router)
  reporting.add_routes(edit router)
  requesting.add_routes(edit router)
  requests.add_routes(edit router)
  reset.add_routes(edit router)
  runs.add_routes(edit router)
  signing.add_routes(edit router)
  timeline.add_routes(edit router)
  router.stream("GET /photos/:number/:id", photos.send)
  backend.add_sign_out(edit router, database)
  router.background(() => account_mail.send_codes(database))
  router.background(() => account_mail.send_links(database))
  request_mail.add_sender(edit router)
}

// Says who sent each request.
pub fn identify(request: backend.Credentials) -> backend.Identity {
  backend.identify(request, database.members())
}
