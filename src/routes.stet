// The server's routes.
import server/backend
import server/http
import ./account
import ./account_mail
import ./layout
import ./people
import ./pickings
import ./reset
import ./results
import ./review
import ./sheet
import ./spreadsheet
import ./stages
import ./state { database }
import ./trials
import ./varieties
import ./weighing

pub fn config() -> http.Config {
  http.Config {
    logged_params: ["id"],  // The log shows each mutation's id, so it mustn't be a secret.
  }
}

// A file's add_routes serves its queries and mutations.
pub fn add(edit router: backend.Router) {
  account.add_routes(edit router)
  layout.add_routes(edit router)
  people.add_routes(edit router)
  pickings.add_routes(edit router)
  reset.add_routes(edit router)
  results.add_routes(edit router)
  review.add_routes(edit router)
  sheet.add_routes(edit router)
  spreadsheet.add_routes(edit router)
  stages.add_routes(edit router)
  trials.add_routes(edit router)
  varieties.add_routes(edit router)
  weighing.add_routes(edit router)
  backend.add_sign_out(edit router, database)
  router.background(() => account_mail.send_codes(database))
  router.background(() => account_mail.send_links(database))
}

// Says who sent each request.
pub fn identify(request: backend.Credentials) -> backend.Identity {
  backend.identify(request, database.members())
}
