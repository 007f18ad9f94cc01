// The server's routes.
//
// A screen can be out of date. So a mutation that acts on what someone read is sent that back, and
// saves nothing if it's no longer so. The parameter's name is part of the call, and says which kind
// it is. The first three are each a `calls.Seen` of what's being decided on, which must be
// unchanged.
// - `seen` is one claim's `Terms`, to accept, challenge or withdraw it, or the `Offer` of a deal.
// - `shown` is the list of `Terms` that "Accept all" read out.
// - `described` is the chore's `Description`. It's apart from `seen` because only a challenger is
//   held to it.
// The other two are what the change would cost, and each has its own refusals.
// - `told` is a warning that they agreed to. For a withdrawal it's an `AfterWithdrawal`, and for a
//   cover an `Unclaimed` week, and either must be exactly right. For retiring or moving out, it's a
//   list of such weeks, which only has to include each that would be lost.
// - `asked` is a `HandoverQuestion`, or none if there wasn't one. Unlike a warning it has two
//   answers, and `start` is the one that they gave.
import server/backend
import server/http
import ./account
import ./account_mail
import ./board
import ./challenges
import ./chores
import ./claims
import ./covers
import ./deals
import ./history
import ./leaving
import ./lineup
import ./people
import ./reset
import ./standings
import ./state { database }

// To keep one user from filling the server, add `calls_per_tenant`
// (`stet doc http.Config.calls_per_tenant`).
pub fn config() -> http.Config {
  http.Config {
    logged_params: ["id"],  // The log shows each mutation's id, so it mustn't be a secret.
  }
}

// A file's add_routes serves its queries and mutations.
pub fn add(edit router: backend.Router) {
  account.add_routes(edit router)
  board.add_routes(edit router)
  challenges.add_routes(edit router)
  chores.add_routes(edit router)
  claims.add_routes(edit router)
  covers.add_routes(edit router)
  deals.add_routes(edit router)
  history.add_routes(edit router)
  leaving.add_routes(edit router)
  lineup.add_routes(edit router)
  people.add_routes(edit router)
  reset.add_routes(edit router)
  standings.add_routes(edit router)
  backend.add_sign_out(edit router, database)
  router.background(() => account_mail.send_codes(database))
  router.background(() => account_mail.send_links(database))
}

// Says who sent each request.
pub fn identify(request: backend.Credentials) -> backend.Identity {
  backend.identify(request, database.members())
}
