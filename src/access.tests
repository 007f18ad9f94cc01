import server/access_test { Customer }
import server/scenarios
import ./account { founder, signed_in }
import ./home
import ./main { play }
import ./people { added }

// This fails if one family can see or change what's another's. It finds each export by itself.
test "each route keeps families apart" with scenarios {
  set_time_limit(5m)
  access_test.run(play, set_up_family, [
    :shared("/_calls/account/start_family"),
    :shared("/_calls/reset/*"),
  ])
}

// What a child may use is listed after `except`, so that a route that's added later is refused too.
const only_for_parents = """
  /_calls/people/* /_calls/chores/* except /_calls/people/overview /_calls/chores/list
  """

// This is called for each of two families, on one server.
fn set_up_family(name: Str) -> Customer {
  (parent, signed_out) = (founder(name), signed_in("{name}@example.com"))
  expect signed_out.post("/_calls/sign_out", "").status() == 204
  ann = added(parent, "{name}-ann")
  _ = home.add_chore(parent, "{name}'s dishes", ann)
  Customer {
    people: [parent, copy ann.client],
    refused: [(signed_out, "/_calls/account/me"), (ann.client, only_for_parents)],
  }
}
