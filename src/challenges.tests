import tasks
import server/scenarios
import ./home
import ./main { play }
import ./standings

test "a challenge comes from a sibling, and names a lower figure" with scenarios {
  play(() => {
    h = home.set_up()
    seen = h.hand_in(h.ann, 40)
    for figure in [Minutes(40), 41] {
      expect h.bo.client.send(Server.challenges.make(seen, figure)) fails e
        and e.message == "Name a figure below 40."
    }

    challenging = Server.challenges.make(seen, 39)
    expect h.ann.client.send(challenging) fails e
      and e.message == "You can't answer your own claim."
    expect h.mom.send(challenging) fails e and e.kind is :forbidden
    h.bo.client.send(challenging)
  })
}

test "only the first challenge stands, and nobody can undo it" with scenarios {
  play(() => {
    h = home.set_up()
    seen = h.hand_in(h.ann, 40)
    h.bo.client.send(Server.challenges.make(seen, 30))

    too_late = "Too late: Bo has challenged this claim, and that stands."
    for sibling in [copy h.bo, copy h.cy] {
      expect sibling.client.send(Server.challenges.make(seen, 35)) fails e and e.message == too_late
      expect sibling.client.send(Server.claims.accept(seen)) fails e and e.message == too_late
    }

    expect h.ann.client.send(Server.claims.withdraw(seen)) fails e and e.message == too_late
    expect h.mom.send(Server.claims.withdraw(seen)) fails e and e.message == too_late
  })
}

test "of several answers at the same time, exactly one is saved" with scenarios {
  play(() => {
    h = home.set_up()
    seen = h.hand_in(h.ann, 40)
    simulate(only: [], () => {
      statuses = tasks.map_index(4, i => match i {
        0 => h.bo.client.post_call(Server.challenges.make(seen, 30)).status()
        1 => h.cy.client.post_call(Server.challenges.make(seen, 20)).status()
        2 => h.cy.client.post_call(Server.claims.accept(seen)).status()
        else => h.ann.client.post_call(Server.claims.withdraw(seen)).status()
      })

      expect statuses.count(status => status == 200) == 1 and statuses.all(status => status < 500)
    })
  })
}

test "a challenger isn't held to more weeks than they were shown" with scenarios {
  play(() => {
    h = home.set_up()
    seen = h.hand_in(h.ann, 40)
    h.change_dishes(it => it.deal_length = 12)
    expect h.bo.client.send(Server.challenges.make(seen, 30)) fails e
      and e.code == "changed_elsewhere"
  })
}

test "only its owner takes the lower figure for a challenged claim" with scenarios {
  play(() => {
    h = home.set_up()
    (seen, giving_in) = (h.hand_in(h.ann, 40), Server.challenges.take_lower(h.slot()))
    expect h.ann.client.send(giving_in) fails e and e.message == "Nobody has challenged this claim."
    h.bo.client.send(Server.challenges.make(seen, 30))
    for other in [copy h.bo.client, copy h.cy.client, copy h.mom] {
      expect other.send(giving_in) fails e
        and e.message == "Only the claim's owner can decide that."
    }

    h.ann.client.send(giving_in)
    expect h.ann.client.send(giving_in) fails e
      and e.message == "You've already taken the lower figure."
  })
}

// ## The owner's last day

// Ann's minutes in the last 4 weeks, and those that aren't settled.
fn anns_minutes(h: home.Home) -> (Int, Int) {
  row = h.mom.send(Server.standings.recent(:month)).first_where(it => it.child.id == h.ann.id)
    else panic("Ann isn't listed")
  (row.minutes, row.unsettled)
}

test "an owner can't sit on a challenge and pass the chore on later" with scenarios {
  play(() => {
    h = home.set_up()
    home.challenge(h.bo, h.hand_in(h.ann, 120), 30)
    home.skip_weeks(2)
    expect h.pass_on(h.ann, 30, from: 2) fails e and e.kind is :invalid
    expect anns_minutes(h) == (30, 0)
  })
}

test "an owner can't pile up claims behind a challenge" with scenarios {
  play(() => {
    h = home.set_up()
    pets = h.with_chore("Pets", h.ann)
    home.challenge(h.bo, h.hand_in(h.ann, 120), 30)
    home.skip_weeks(1)
    expect h.hand_in(h.ann, 120, week: 1) fails e and e.message.starts_with("Choose first")
    _ = pets.hand_in(h.ann, 20, week: 1)
    h.ann.client.send(Server.challenges.take_lower(h.slot()))
    _ = h.hand_in(h.ann, 120, week: 1)
  })
}
