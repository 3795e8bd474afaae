// The server's routes.
import server/backend
import server/http
import ./account
import ./account_mail
import ./festivals
import ./idle_guests
import ./idle_towns
import ./parades
import ./reset
import ./seats
import ./state { database }
import ./town_list
import ./towns

pub fn config() -> http.Config { http.Config {} }

// A file's add_routes serves its queries and mutations.
pub fn add(edit router: backend.Router) {
  account.add_routes(edit router)
  seats.add_routes(edit router)
  town_list.add_routes(edit router)
  towns.add_routes(edit router)
  idle_towns.add_routes(edit router)
  parades.add_routes(edit router)
  festivals.add_routes(edit router)
  reset.add_routes(edit router)
  backend.add_sign_out(edit router, database)
  idle_guests.add_jobs(edit router)
  idle_towns.add_job(edit router)
  router.background(() => account_mail.send_codes(database))
  router.background(() => account_mail.send_links(database))
}

// Says who sent each request.
pub fn identify(request: backend.Credentials) -> backend.Identity {
  backend.identify(request, database.members())
}
