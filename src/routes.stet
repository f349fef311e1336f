// The server's routes.
import server/backend
import server/http
import ./account
import ./account_mail
import ./balances
import ./berths
import ./credits
import ./credits_sheet
import ./decisions
import ./harbor
import ./logbook
import ./nights
import ./notices
import ./owner_mail
import ./payout_record
import ./payouts
import ./people
import ./reset
import ./state { database }

// To keep one user from filling the server, add `calls_per_tenant` (`stet doc OVERLOAD`).
pub fn config() -> http.Config {
  http.Config {
    logged_params: ["id"],  // The log shows each mutation's id, so it mustn't be a secret.
  }
}

// A file's add_routes serves its queries and mutations.
pub fn add(edit router: backend.Router) {
  account.add_routes(edit router)
  balances.add_routes(edit router)
  berths.add_routes(edit router)
  credits.add_routes(edit router)
  credits_sheet.add_route(edit router)
  decisions.add_routes(edit router)
  harbor.add_routes(edit router)
  logbook.add_routes(edit router)
  nights.add_routes(edit router)
  notices.add_routes(edit router)
  payout_record.add_routes(edit router)
  payout_record.add_download(edit router)
  payouts.add_routes(edit router)
  people.add_routes(edit router)
  reset.add_routes(edit router)
  backend.add_sign_out(edit router, database)
  router.background(() => account_mail.send_codes(database))
  router.background(() => account_mail.send_links(database))
  router.background(() => owner_mail.send_all(:answers))
  router.background(() => owner_mail.send_all(:payments))
}

// Says who sent each request.
pub fn identify(request: backend.Credentials) -> backend.Identity {
  backend.identify(request, database.members())
}
