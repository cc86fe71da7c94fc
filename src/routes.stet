// The server's routes.
import server/backend
import server/http
import ./account
import ./account_mail
import ./browsing
import ./desk
import ./districts
import ./endorsing
import ./people
import ./planning
import ./ranking
import ./reset
import ./state { database }
import ./suggestions

pub fn config() -> http.Config {
  http.Config {
    // A log of writes would say who endorsed, and when. people.stet logs its own changes.
    audit_before_write: false,
  }
}

// A file's add_routes serves its queries and mutations.
pub fn add(edit router: backend.Router) {
  account.add_routes(edit router)
  browsing.add_routes(edit router)
  desk.add_routes(edit router)
  districts.add_routes(edit router)
  endorsing.add_routes(edit router)
  people.add_routes(edit router)
  planning.add_routes(edit router)
  ranking.add_routes(edit router)
  reset.add_routes(edit router)
  suggestions.add_routes(edit router)
  backend.add_sign_out(edit router, database)
  router.background(() => account_mail.send_codes(database))
  router.background(() => account_mail.send_links(database))
}

// Says who sent each request.
pub fn identify(request: backend.Credentials) -> backend.Identity {
  backend.identify(request, database.members())
}
