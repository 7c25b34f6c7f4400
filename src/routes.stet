// The server's routes.
import server/backend
import server/http
import ./account
import ./account_mail
import ./stores
import ./announcing
import ./board
import ./checklist
import ./home
import ./people
import ./price_list
import ./products
import ./records
import ./reset
import ./rollout
import ./rounds
import ./sheets
import ./stocking
import ./state { database }

// To keep one user from filling the server, add `calls_per_tenant` (`stet doc OVERLOAD`).
pub fn config() -> http.Config {
  http.Config {
    logged_params: ["id"],  // The log shows each mutation's id, so it mustn't be a secret.
  }
}

// A file's add_routes serves its queries and mutations.
pub fn add(edit router: backend.Router) {
  account.add_routes(edit router)
  rollout.add_routes(edit router)
  stores.add_routes(edit router)
  announcing.add_routes(edit router)
  board.add_routes(edit router)
  checklist.add_routes(edit router)
  home.add_routes(edit router)
  people.add_routes(edit router)
  price_list.add_routes(edit router)
  products.add_routes(edit router)
  records.add_routes(edit router)
  reset.add_routes(edit router)
  rounds.add_routes(edit router)
  sheets.add_routes(edit router)
  stocking.add_routes(edit router)
  backend.add_sign_out(edit router, database)
  router.background(() => account_mail.send_links(database))
}

// Says who sent each request.
pub fn identify(request: backend.Credentials) -> backend.Identity {
  backend.identify(request, database.members())
}
