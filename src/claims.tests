import server/scenarios { anonymous }
import ./account { founder }
import ./home
import ./main { play }
import ./people { added }

test "a child claims once a week, for their own chore, up to its ceiling" with scenarios {
  play(() => {
    h = home.set_up()
    expect h.hand_in(h.bo, 40) fails e and e.message == "That isn't your chore in that week."
    expect h.hand_in(h.ann, 121) fails e and e.message == "This chore is worth 120 minutes at most."
    _ = h.hand_in(h.ann, 120)
    expect h.hand_in(h.ann, 40) fails e and e.message == "That week has already been claimed."
    home.skip_weeks(1)
    _ = h.hand_in(h.ann, 40, week: 1)
  })
}

test "a claim can be a week late, but not two, and never early" with scenarios {
  play(() => {
    h = home.set_up()
    expect h.hand_in(h.ann, 40, week: -1) fails e
      and e.message == "That isn't your chore in that week."
    home.skip_weeks(2)
    for week in [0, 3, 1_000_000_000] {
      expect h.hand_in(h.ann, 40, week: week) fails e
        and e.message == "You can only claim for this week or last week."
    }

    _ = h.hand_in(h.ann, 40, week: 2)
    _ = h.hand_in(h.ann, 40, week: 1)
  })
}

test "last week is claimed by whoever had the chore then" with scenarios {
  play(() => {
    h = home.set_up()
    home.skip_weeks(1)
    h.change_dishes(it => it.owner_id = h.bo.id)
    expect h.hand_in(h.bo, 40, week: 0) fails e and e.kind is :forbidden
    expect h.hand_in(h.ann, 40, week: 1) fails e and e.kind is :forbidden
    _ = h.hand_in(h.ann, 40, week: 0)
    _ = h.hand_in(h.bo, 40, week: 1)
  })
}

test "only a brother or sister accepts a claim, and only once" with scenarios {
  play(() => {
    h = home.set_up()
    accepting = Server.claims.accept(h.hand_in(h.ann, 40))
    expect h.ann.client.send(accepting) fails e and e.message == "You can't answer your own claim."
    expect h.mom.send(accepting) fails e
      and e.message == "Only a brother or sister can answer a claim."
    expect added(founder("Pat"), "Zed").client.send(accepting) fails e and e.kind is :not_found
    expect anonymous().send(accepting) fails e and e.kind is :signed_out
    h.bo.client.send(accepting)
    expect h.cy.client.send(accepting) fails e
      and e.message == "Too late: Bo has accepted this claim."
  })
}

test "its owner or a parent can withdraw a claim until it's answered" with scenarios {
  play(() => {
    h = home.set_up()
    withdrawing = Server.claims.withdraw(h.hand_in(h.ann, 40))
    expect h.bo.client.send(withdrawing) fails e and e.message == "That isn't your claim."
    h.ann.client.send(withdrawing)
    h.mom.send(Server.claims.withdraw(h.hand_in(h.ann, 50)))

    seen = h.hand_in(h.ann, 30)
    h.bo.client.send(Server.claims.accept(seen))
    expect h.ann.client.send(Server.claims.withdraw(seen)) fails e
      and e.message.starts_with("Too late")
  })
}

test "someone who was looking at 20 minutes doesn't accept 120" with scenarios {
  play(() => {
    h = home.set_up()
    seen = h.hand_in(h.ann, 20)
    h.ann.client.send(Server.claims.withdraw(seen))
    expect h.bo.client.send(Server.claims.accept(seen)) fails e
      and e.message == "That claim has been withdrawn."
    _ = h.hand_in(h.ann, 120)
    expect h.bo.client.send(Server.claims.accept(seen)) fails e and e.code == "changed_elsewhere"
  })
}

test "a new week can be claimed once it's Monday where the family lives" with scenarios {
  play(() => {
    h = home.set_up()
    h.move_to("Asia/Tokyo")

    // A scene begins on Monday at 09:00 UTC, and midnight in Tokyo is at 15:00.
    scenarios.move_clock(24h * 6 + 5h)
    expect h.hand_in(h.ann, 40, week: 1) fails e and e.kind is :forbidden
    scenarios.move_clock(1h)
    _ = h.hand_in(h.ann, 40, week: 1)
  })
}
