// The server's routes.
import server/backend
import server/http
import ./account
import ./account_mail
import ./corrections
import ./deliveries
import ./delivery_list
import ./import_list
import ./imports
import ./model_report
import ./models
import ./people
import ./reminders
import ./removals
import ./reset
import ./results
import ./returns
import ./state { database }
import ./survey
import ./undos

pub fn config() -> http.Config {
  http.Config {
    logged_params: ["id"],  // The log shows each mutation's id, so it mustn't be a secret.
  }
}

// A file's add_routes serves its queries and mutations.
pub fn add(edit router: backend.Router) {
  account.add_routes(edit router)
  corrections.add_routes(edit router)
  deliveries.add_routes(edit router)
  delivery_list.add_routes(edit router)
  import_list.add_routes(edit router)
  imports.add_routes(edit router)
  model_report.add_routes(edit router)
  models.add_routes(edit router)
  people.add_routes(edit router)
  removals.add_routes(edit router)
  reset.add_routes(edit router)
  results.add_routes(edit router)
  returns.add_routes(edit router)
  survey.add_routes(edit router)
  undos.add_routes(edit router)
  backend.add_sign_out(edit router, database)
  router.background(() => account_mail.send_codes(database))
  router.background(() => account_mail.send_links(database))
  reminders.add_jobs(edit router)
}

// Says who sent each request.
pub fn identify(request: backend.Credentials) -> backend.Identity {
  backend.identify(request, database.members())
}
