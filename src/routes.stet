// The server's routes.
import server/backend
import server/http
import ./account
import ./account_mail
import ./appeals
import ./challenges
import ./corners
import ./directions
import ./letter_sending
import ./notice_list
import ./notices
import ./pasting
import ./people
import ./proposals
import ./pupils
import ./reset
import ./results
import ./road_map
import ./rulings
import ./sample
import ./school_year
import ./schools
import ./splitting
import ./state { database }
import ./stretches

// To keep one user from filling the server, add `calls_per_tenant` (`stet doc OVERLOAD`).
pub fn config() -> http.Config {
  http.Config {
    logged_params: ["id"],  // The log shows each mutation's id, so it mustn't be a secret.
  }
}

// A file's add_routes serves its queries and mutations.
pub fn add(edit router: backend.Router) {
  account.add_routes(edit router)
  appeals.add_routes(edit router)
  challenges.add_routes(edit router)
  corners.add_routes(edit router)
  road_map.add_routes(edit router)
  rulings.add_routes(edit router)
  sample.add_routes(edit router)
  school_year.add_routes(edit router)
  schools.add_routes(edit router)
  splitting.add_routes(edit router)
  stretches.add_routes(edit router)
  directions.add_routes(edit router)
  notice_list.add_routes(edit router)
  notices.add_routes(edit router)
  pasting.add_routes(edit router)
  people.add_routes(edit router)
  proposals.add_routes(edit router)
  pupils.add_routes(edit router)
  results.add_routes(edit router)
  reset.add_routes(edit router)
  backend.add_sign_out(edit router, database)
  router.background(() => account_mail.send_codes(database))
  router.background(() => account_mail.send_links(database))
  router.background(() => letter_sending.send())
  router.background(() => notices.end_each_midnight())
}

// Says who sent each request.
pub fn identify(request: backend.Credentials) -> backend.Identity {
  backend.identify(request, database.members())
}
