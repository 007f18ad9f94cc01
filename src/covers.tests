import tasks
import server/scenarios
import ./account { founder }
import ./challenges
import ./claims
import ./history
import ./home { Home, offered }
import ./leaving
import ./main { play }
import ./people { added }
import ./standings

fn on_wednesday() -> Home {
  h = home.set_up()
  home.skip_to("2027-03-03T09:00:00Z")
  h
}

// Each child's minutes this week, with the most first.
fn scores(h: Home) -> List<Text> {
  h.mom.send(Server.standings.recent(:week)).map(it => "{it.child.name} {it.minutes}")
}

test "a covered week goes back by itself, with nobody there to see it" with scenarios {
  play(() => {
    h = on_wednesday()
    h.mom.send(h.covering(h.ann, h.cy, week: 1))
    expect h.owners() == ["Ann", "Cy from 1", "Ann from 2"]
    scenarios.kill()
    scenarios.start([])
    home.skip_to("2027-03-16T09:00:00Z")
    expect offered(h.ann) == [2] and offered(h.cy) == [1]
    expect h.hand_in(h.cy, 121, week: 1) fails e
      and e.message == "This chore is worth 120 minutes at most."
    _ = h.hand_in(h.cy, 120, week: 1)
  })
}

test "a handover that's already set still happens" with scenarios {
  play(() => {
    h = on_wednesday()
    h.give_from_next_week(h.mom, h.cy)
    h.mom.send(h.covering(h.ann, h.bo))
    expect h.owners() == ["Bo", "Cy from 1"]
    h.mom.send(h.covering(h.cy, h.ann, week: 1))
    expect h.owners() == ["Bo", "Ann from 1", "Cy from 2"]
  })
}

test "a cover is undone by another, outlasts an edit and gives way to a handover" with scenarios {
  play(() => {
    h = on_wednesday()
    h.mom.send(h.covering(h.ann, h.bo))
    h.mom.send(h.covering(h.ann, h.cy, week: 1))
    expect h.owners() == ["Bo", "Cy from 1", "Ann from 2"]
    h.mom.send(h.covering(h.bo, h.ann))
    expect h.owners() == ["Ann", "Cy from 1", "Ann from 2"]
    h.change_dishes(it => it.ceiling = 150)
    expect h.owners() == ["Ann", "Cy from 1", "Ann from 2"]
    h.give_from_next_week(h.mom, h.bo)
    expect h.owners() == ["Ann", "Bo from 1"]
  })
}

test "the child who's covered for can challenge the claim" with scenarios {
  play(() => {
    h = on_wednesday()
    h.mom.send(h.covering(h.ann, h.bo))
    home.challenge(h.ann, h.hand_in(h.bo, 100), 60)
    h.bo.client.send(Server.challenges.take_lower(h.slot()))
    expect scores(h) == ["Bo 60", "Ann 0", "Cy 0"]
    expect h.mom.send(Server.history.season(0)).lines.map(it => (it.slot, it.child.name))
      == [(h.slot(), "Bo")]
    expect h.owners() == ["Bo", "Ann from 1"]
  })
}

test "a child who covers can pass the chore on, and a deal takes a covered week" with scenarios {
  play(() => {
    h = on_wednesday()
    h.mom.send(h.covering(h.ann, h.bo))
    h.mom.send(h.covering(h.ann, h.bo, week: 1))
    home.challenge(h.cy, h.hand_in(h.bo, 100), 60)
    h.pass_on(h.bo, 60, from: 1)
    expect h.owners() == ["Bo", "Cy from 1"]
  })
}

test "a cover that isn't allowed is refused with the reason, and changes nothing" with scenarios {
  play(() => {
    h = home.set_up()
    (trash, dad, pat) = (h.with_chore("Trash", h.bo), added(h.mom, "Dad", :parent), founder("Pat"))
    zed = added(pat, "Zed")
    h.mom.send(Server.leaving.move_out(h.cy.id))
    trash.retire()
    for (call, reason) in [
      (h.covering(h.ann, h.cy), "Cy has moved out. Give the chore to someone else."),
      (trash.covering(h.bo, h.ann), "That chore has been retired."),
      (h.covering(h.ann, h.bo, week: 2), "Only this week or next week can be covered."),
      (h.covering(h.ann, h.bo, week: -1), "That week is over, so it can't change hands."),
      (h.covering(h.ann, h.ann), "That week is already Ann's. Choose another child."),
      (h.covering(h.ann, dad), "Choose one of your children."),
      (h.covering(h.ann, zed), "Choose one of your children."),
    ] {
      expect h.mom.send(call) fails e and e.message == reason
    }

    expect h.bo.client.send(h.covering(h.ann, h.bo)) fails e and e.kind is :forbidden
    expect pat.send(h.covering(h.ann, each(copy h.bo, copy zed))) fails e and e.kind is :not_found
    expect h.owners() == ["Ann"] and trash.owners() == ["Bo"]
  })
}

test "a week that's claimed or part of a deal can't be covered" with scenarios {
  play(() => {
    h = on_wednesday()
    home.challenge(h.bo, h.hand_in(h.ann, 40), 30)
    h.pass_on(h.ann, 30, from: 1)
    expect h.mom.send(h.covering(h.ann, h.cy)) fails e
      and e.message == "That week has been claimed, so it can't change hands."
    expect h.mom.send(h.covering(h.bo, h.cy, week: 1)) fails e
      and e.message == "That week is part of a deal, so it can't change hands."
    expect h.owners() == ["Ann", "Bo from 1"]
  })
}

test "a child who is to cover a week can't be moved out until that's undone" with scenarios {
  play(() => {
    h = on_wednesday()
    h.mom.send(h.covering(h.ann, h.bo, week: 1))
    expect h.mom.send(Server.leaving.move_out(h.bo.id)) fails e
      and e.message == "Bo has a chore to claim for before it changes hands."
    h.mom.send(h.covering(h.bo, h.ann, week: 1))
    h.mom.send(Server.leaving.move_out(h.bo.id))
  })
}

test "of a claim and two covers at the same time, just one gets the week" with scenarios {
  play(() => {
    h = on_wednesday()
    dad = added(h.mom, "Dad", :parent)
    simulate(only: [], () => {
      (by_ann, by_bo, by_cy) = tasks.all(
        () => h.ann.client.post_call(Server.claims.hand_in(h.slot(), 40)).status(),
        () => h.mom.post_call(h.covering(h.ann, h.bo)).status(),
        () => dad.client.post_call(h.covering(h.ann, h.cy)).status(),
      )

      statuses = [by_ann, by_bo, by_cy]
      expect statuses.all(it => it < 500) and statuses.count(it => it == 200) == 1
      expect h.owners()
        == if by_ann == 200 {
          ["Ann"]
        } else {
          [if by_bo == 200 { "Bo" } else { "Cy" }, "Ann from 1"]
        }
    })
  })
}
