// The server's routes.
import server/backend
import server/http
import ./account
import ./account_mail
import ./findings
import ./people
import ./puzzles
import ./reports
import ./reset
import ./state { database }
import ./testers
import ./words

pub fn config() -> http.Config {
  http.Config {
    // The log shows these arguments. Don't list `id`, since a puzzle's is its invitation link.
    logged_params: ["member_id"],
  }
}

// A file's add_routes serves its queries and mutations.
pub fn add(edit router: backend.Router) {
  account.add_routes(edit router)
  findings.add_routes(edit router)
  people.add_routes(edit router)
  puzzles.add_routes(edit router)
  reports.add_routes(edit router)
  reset.add_routes(edit router)
  testers.add_routes(edit router)
  words.add_routes(edit router)
  backend.add_sign_out(edit router, database)
  router.background(() => account_mail.send_codes(database))
  router.background(() => account_mail.send_links(database))
}

// Says who sent each request.
pub fn identify(request: backend.Credentials) -> backend.Identity {
  backend.identify(request, database.members())
}
