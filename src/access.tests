import server/access_test { Customer }
import server/request_search
import server/scenarios { anonymous, checkpoint }
import server/two_worlds
import ./account { founder, mailed_code, signed_in }
import ./home
import ./main { play }
import ./people { added }
import ./claims
import ./challenges
import ./leaving
import ./reset

// This fails if one family can see or change what's another's. It finds each export by itself.
test "each route keeps families apart" with scenarios {
  set_time_limit(5m)
  access_test.run(play, set_up_family, [
    :shared("/_calls/account/start_family"),
    :shared("/_calls/reset/*"),
  ])
}

// Has a link mailed to a parent who started a family, and returns its code.
fn reset_code(name: Str) -> Text {
  since = checkpoint()
  anonymous().send(Server.reset.send_link("{name}@example.com"))
  mailed_code(name, since)
}

// This plays a scene twice, changing only a claim, and fails if any route then sends an outsider
// something different.
test "nobody outside a family can tell what's been claimed in it" with scenarios {
  set_time_limit(5m)
  two_worlds.run(play, worlds => {
    (h, next_door) = (home.set_up(), home.set_up(prefix: "Other"))
    outsiders = [next_door.mom, next_door.bo.client, anonymous()]
    _ = worlds.secretly_either(
      owner: h.ann.client,
      outsiders: outsiders,
      () => h.ann.client.post_call(Server.claims.hand_in(h.slot(), 40, "Lasagna night")),
      () => h.ann.client.post_call(Server.claims.hand_in(h.slot(), 90, "Broke a plate")),
    )

    // The test can't make up a mailed code, so each outsider uses one from a family of their own.
    for number, outsider in outsiders {
      _ = founder("Pat{number}")
      outsider.send(Server.reset.set_password(reset_code("Pat{number}"), "another-password"))
    }
  })
}

test "no request breaks a rule or gets a 500" (seed: request_search.Seed) with scenarios {
  set_time_limit(10m)
  request_search.run(play, seed, set_up_family)
}

// What a child may use is listed after `except`, so that a route that's added later is refused too.
const only_for_parents = """
  /_calls/people/* /_calls/chores/* /_calls/covers/* /_calls/leaving/*
  except /_calls/people/overview /_calls/chores/list
  """

// This is called for each of two families, on one server.
fn set_up_family(name: Str) -> Customer {
  (h, signed_out) = (home.set_up(prefix: name), signed_in("{name}mom@example.com"))
  dad = added(h.mom, "{name}Dad", :parent)
  expect signed_out.post("/_calls/sign_out", "").status() == 204
  h.ann.client.send(Server.claims.withdraw(h.hand_in(h.ann, 50)))
  trash = h.with_chore("{name}Trash", h.ann)
  home.challenge(h.bo, trash.hand_in(h.ann, 40), 30)
  h.ann.client.send(Server.challenges.take_lower(trash.slot()))
  pets = h.with_chore("{name}Pets", h.ann)
  home.challenge(h.bo, pets.hand_in(h.ann, 40), 30)
  pets.pass_on(h.ann, 30, from: 1)
  _ = h.with_chore("{name}Floors", h.ann).hand_in(h.ann, 20)
  h.bo.client.send(home.accepting_all([
    h.with_chore("{name}Beds", h.ann).hand_in(h.ann, 15),
    h.with_chore("{name}Lawn", h.ann).hand_in(h.ann, 25),
  ]))
  h.mom.send(h.with_chore("{name}Bins", h.ann).covering(h.ann, h.bo))
  h.with_chore("{name}Shoes", h.ann).edit_chore(it => it.owner_id = h.bo.id)
  h.with_chore("{name}Plants", h.ann).give_from_next_week(h.mom, h.bo)
  car = h.with_chore("{name}Car", h.ann)
  car.edit_chore(it => it.ceiling = 60)
  car.retire()
  h.mom.send(Server.leaving.move_out(h.cy.id))
  home.accept(h.bo, h.hand_in(h.ann, 40))  // This settles it, since Cy is away.
  h.mom.send(Server.leaving.move_back(h.cy.id))
  Customer {
    people: [h.mom, h.ann.client, h.bo.client],
    refused: [(signed_out, "/_calls/account/me"), (h.ann.client, only_for_parents)],
    leavers: [(dad.client, h.mom.new_call(Server.leaving.move_out(dad.id)))],
  }
}
