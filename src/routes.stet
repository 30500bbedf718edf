// The server's routes.
import server/backend
import server/http
import server/verbs { Verbs }
import ./account
import ./account_mail
import ./blocks
import ./change_log
import ./crew
import ./litter
import ./merging
import ./neighborhoods
import ./people
import ./report_log
import ./reports
import ./reset
import ./spreadsheet
import ./state { database }
import ./street_changes

// To keep one user from filling the server, add `calls_per_tenant` (`stet doc OVERLOAD`).
pub fn config() -> http.Config {
  http.Config {
    logged_params: ["id"],  // The log shows each mutation's id, so it mustn't be a secret.
  }
}

// A file's add_routes serves its queries and mutations.
pub fn add(edit router: backend.Router) {
  account.add_routes(edit router)
  blocks.add_routes(edit router)
  change_log.add_routes(edit router)
  crew.add_routes(edit router)
  litter.add_routes(edit router)
  merging.add_routes(edit router)
  neighborhoods.add_routes(edit router)
  people.add_routes(edit router)
  report_log.add_routes(edit router)
  reports.add_routes(edit router)
  reset.add_routes(edit router)
  street_changes.add_routes(edit router)
  router.read("GET /downloads/:id/reports.csv", spreadsheet.download)
  router.read("GET /downloads/:id/street-changes.csv", spreadsheet.download_changes)
  backend.add_sign_out(edit router, database)
  router.background(() => account_mail.send_codes(database))
  router.background(() => account_mail.send_links(database))
}

// Says who sent each request.
pub fn identify(request: backend.Credentials) -> backend.Identity {
  backend.identify(request, database.members())
}
