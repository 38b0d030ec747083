// The server's routes.
import server/backend
import server/http
import ./account
import ./account_mail
import ./approvals
import ./children
import ./friend_notices
import ./home
import ./hosting
import ./invitations
import ./notices
import ./people
import ./place_mail
import ./reset
import ./rooms
import ./sign_ups
import ./state { database }
import ./waits

// To keep one user from filling the server, add `calls_per_tenant` (`stet doc OVERLOAD`).
pub fn config() -> http.Config {
  http.Config {
    logged_params: ["id"],  // The log shows each mutation's id, so it mustn't be a secret.
  }
}

// A file's add_routes serves its queries and mutations.
pub fn add(edit router: backend.Router) {
  account.add_routes(edit router)
  approvals.add_routes(edit router)
  children.add_routes(edit router)
  friend_notices.add_routes(edit router)
  home.add_routes(edit router)
  hosting.add_routes(edit router)
  invitations.add_routes(edit router)
  notices.add_routes(edit router)
  people.add_routes(edit router)
  reset.add_routes(edit router)
  rooms.add_routes(edit router)
  sign_ups.add_routes(edit router)
  waits.add_routes(edit router)
  backend.add_sign_out(edit router, database)
  router.background(() => account_mail.send_codes(database))
  router.background(() => account_mail.send_links(database))
  router.background(() => place_mail.send_all())
}

// Says who sent each request.
pub fn identify(request: backend.Credentials) -> backend.Identity {
  backend.identify(request, database.members())
}
