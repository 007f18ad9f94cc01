// Accepting a claim, in which every sibling has a say.
import tasks
import test_tabs { css, wait }
import server/scenarios { anonymous }
import ./account { founder, signed_in }
import ./challenges
import ./claims
import ./home
import ./leaving
import ./main { play }
import ./people { added }

test "only a brother or sister accepts a claim, and only once" with scenarios {
  play(() => {
    h = home.set_up()
    accepting = Server.claims.accept(h.hand_in(h.ann, 40))
    expect h.ann.client.send(accepting) fails e and e.message == "You can't answer your own claim."
    expect h.mom.send(accepting) fails e
      and e.message == "Only a brother or sister can answer a claim."
    expect added(founder("Pat"), "Zed").client.send(accepting) fails e and e.kind is :not_found
    expect anonymous().send(accepting) fails e and e.kind is :signed_out
    expect not h.bo.client.send(accepting)
    expect h.bo.client.send(accepting) fails e
      and e.message == "You've already accepted this claim."
    expect h.cy.client.send(accepting)
    expect h.cy.client.send(accepting) fails e
      and e.message == "You've already accepted this claim."
  })
}

test "someone who was looking at 20 minutes doesn't accept 120" with scenarios {
  play(() => {
    h = home.set_up()
    seen = h.hand_in(h.ann, 20)
    h.ann.client.send(Server.claims.withdraw(seen))
    expect h.bo.client.send(Server.claims.accept(seen)) fails e
      and e.message == "That claim has been withdrawn."
    _ = h.hand_in(h.ann, 120)
    expect h.bo.client.send(Server.claims.accept(seen)) fails e and e.code == "changed_elsewhere"
  })
}

test "a claim shows who has accepted it, and waits for the rest" with scenarios, test_tabs {
  play(() => {
    h = home.on_wednesday()
    seen = h.hand_in(h.ann, 120)
    cy = h.cy.client.open_tab("/")
    expect cy.texts(css(".tally li")) == ["Still to answer: Bo and Cy"]
    home.accept(h.bo, seen)
    expect h.anns_minutes() == (0, 120)

    mom = h.mom.open_tab("/")
    expect mom.texts(css(".tally li")) == ["Accepted by Bo", "Still to answer: Cy"]
    expect mom.texts(css(".last-day strong")) == ["Sunday, Mar 14"]
    expect mom.texts(css("#lineup small")) == ["Ann · Accepted by Bo. Not settled yet"]
    expect mom.count(css(".pending button")) == 0

    done = "You've already accepted this claim."
    expect home.accept(h.bo, seen) fails e and e.message == done
    expect home.challenge(h.bo, seen, 30) fails e and e.message == done
    for caller in [copy h.ann.client, copy h.mom] {
      expect caller.send(Server.claims.withdraw(seen)) fails e
        and e.message == "Too late: Bo has accepted this claim."
    }

    wait(2s)
    cy.click("Accept Dishes, this week")
    expect h.anns_minutes() == (120, 0)
    mom.visit("/history")
    expect mom.is_visible("Accepted by Bo and Cy")
  })
}

test "the siblings are whoever lives at home now, and a move settles nothing"
    with scenarios, test_tabs {
  play(() => {
    h = home.on_wednesday()
    seen = h.hand_in(h.ann, 120)
    home.accept(h.bo, seen)
    h.mom.send(Server.leaving.move_out(h.cy.id))
    mom = h.mom.open_tab("/")
    expect h.anns_minutes() == (0, 120)
    expect mom.texts(css(".tally li")) == ["Accepted by Bo", "Nobody is left to answer"]

    di = people.added(h.mom, "Di")
    mom.reload()
    expect mom.texts(css(".tally li")) == ["Accepted by Bo", "Still to answer: Di"]
    home.accept(di, seen)
    expect h.anns_minutes() == (120, 0)

    h.mom.send(Server.leaving.move_back(h.cy.id))
    (cy, too_late) =
      (signed_in("cy-login"), "Too late: this claim has been accepted, and is settled.")
    expect cy.send(Server.claims.accept(seen)) fails e and e.message == too_late
    expect cy.send(Server.challenges.make(seen, home.described(), 30)) fails e
      and e.message == too_late
    expect h.anns_minutes() == (120, 0)
  })
}

test "an acceptance outlasts a move, and is in the history when time runs out"
    with scenarios, test_tabs {
  play(() => {
    h = home.set_up()
    seen = h.hand_in(h.ann, 120)
    home.accept(h.bo, seen)
    h.mom.send(Server.leaving.move_out(h.bo.id))
    expect h.ann.client.send(Server.claims.withdraw(seen)) fails e
      and e.message == "Too late: Bo has accepted this claim."
    h.mom.send(Server.leaving.move_back(h.bo.id))
    bo = signed_in("bo-login").open_tab("/")
    expect bo.texts(css("#waiting .tally li")) == ["Accepted by Bo", "Still to answer: Cy"]

    home.skip_weeks(2)
    bo.visit("/history")
    expect bo.is_visible("Accepted by Bo. Time ran out, so the claim stands")
    expect h.anns_minutes() == (120, 0)
  })
}

test "siblings who accept at the same time are both counted, and one of them settles it"
    with scenarios {
  play(() => {
    h = home.set_up()
    accepting = Server.claims.accept(h.hand_in(h.ann, 40))
    simulate(only: [], () => {
      (by_bo, by_cy) =
        tasks.all(() => h.bo.client.send(accepting), () => h.cy.client.send(accepting))
      expect by_bo != by_cy and h.anns_minutes() == (40, 0)
    })
  })
}

test "how it works gives the rules about answers" with scenarios, test_tabs {
  play(() => {
    tab = home.set_up().ann.client.open_tab("/help")
    expect tab.has_text(
      css(".steps"),
      "It counts once they've all accepted, or if nobody challenges",
    )
    expect tab.is_visible("A claim is settled once all of them who live at home have accepted it.")
    expect tab.has_text(css("main"), "Its last day is the Sunday of the week after you hand it in.")
  })
}
