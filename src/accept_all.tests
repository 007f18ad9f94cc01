// "Accept all", on the server and on the page.
import calls { Seen }
import tasks
import test_tabs { css, wait }
import server/scenarios
import ./account { founder }
import ./board
import ./claims { Terms }
import ./home
import ./main { play }
import ./people { added }

type Mishap = withdrawn | challenged | accepted | listed_twice | out_of_time

test "accept all takes no claim if one can't be accepted, and the reason names it" with scenarios {
  (mishap, why) = each(
    (Mishap.withdrawn, "That claim has been withdrawn."),
    (:challenged, "Too late: Bo has challenged this claim, and that stands."),
    (:accepted, "You've already accepted this claim."),
    (:listed_twice, "You've already accepted this claim."),
    (:out_of_time, "Too late: time ran out, so this claim stands."),
  )

  play(() => {
    h = home.set_up()
    trash = h.with_chore("Trash", h.bo)
    dishes = h.hand_in(h.ann, 100)
    home.skip_weeks(1)
    var shown: List<Terms> = [trash.hand_in(h.bo, 10, week: 1).value, dishes.value]
    match mishap {
      :withdrawn => h.ann.client.send(Server.claims.withdraw(dishes))
      :challenged => home.challenge(h.bo, dishes, 30)
      :accepted => home.accept(h.cy, dishes)
      :listed_twice => shown.push(dishes.value)
      :out_of_time => home.skip_weeks(1)
    }

    before = h.mom.send(Server.board.current())
    expect h.cy.client.send(Server.claims.accept_all(Seen.of(shown))) fails e
      and e.message == "Nothing was accepted, because of Ann's 100 min for Dishes. {why}"
    expect h.mom.send(Server.board.current()) == before
  })
}

test "accept all is no way to accept one's own claim, or for a parent to" with scenarios {
  play(() => {
    h = home.set_up()
    accepting =
      home.accepting_all([h.with_chore("Trash", h.bo).hand_in(h.bo, 10), h.hand_in(h.ann, 100)])
    expect h.ann.client.send(accepting) fails e
      and e.message.ends_with("You can't answer your own claim.")
    expect h.mom.send(accepting) fails e
      and e.message.ends_with("Only a brother or sister can answer a claim.")
    expect added(founder("Pat"), "Zed").client.send(accepting) fails e and e.kind is :not_found
    expect h.mom.send(Server.board.current()).pending.all(it => it.line.accepted_by.is_empty())
  })
}

test "accept all and a withdrawal at the same time don't both go through" with scenarios {
  play(() => {
    h = home.set_up()
    (dishes, pets) = (h.hand_in(h.ann, 100), h.with_chore("Pets", h.ann).hand_in(h.ann, 20))
    simulate(only: [], () => {
      (accepted, withdrawn) = tasks.all(
        () => h.cy.client.post_call(home.accepting_all([dishes, pets])).status(),
        () => h.ann.client.post_call(Server.claims.withdraw(pets)).status(),
      )

      expect accepted < 500 and withdrawn < 500 and (accepted == 200) != (withdrawn == 200)
      expect h.mom.send(Server.board.current()).pending.map(it => it.line.accepted_by.size)
        == if accepted == 200 { [1, 1] } else { [0] }
    })
  })
}

// ## The page

// Each claim that isn't settled, with who has accepted it.
fn tallies(h: home.Home) -> List<Text> {
  h.mom.send(Server.board.current()).pending.map(it => {
    "{it.line.title} {it.terms.minutes}:{it.line.accepted_by.map(by => " {by.name}").join("")}"
  })
}

test "accept all takes exactly the claims that it listed, or none" with scenarios, test_tabs {
  play(() => {
    h = home.set_up()
    (pets, trash, floors) =
      (h.with_chore("Pets", h.ann), h.with_chore("Trash", h.bo), h.with_chore("Floors", h.cy))
    (dishes, twenty) = (h.hand_in(h.ann, 100), pets.hand_in(h.ann, 20))
    _ = trash.hand_in(h.bo, 10)

    cy = h.cy.client.open_tab("/")
    cy.click("Accept all")
    h.ann.client.send(Server.claims.withdraw(twenty))
    _ = pets.hand_in(h.ann, 60)
    wait(2s)
    expect cy.texts(css("dialog li")) == [
      "Ann, Dishes, this week: 100 min",
      "Ann, Pets, this week: 20 min",
      "Bo, Trash, this week: 10 min",
    ]
    cy.click("Accept them")
    expect cy.has_text(
      css("body"),
      "Nothing was accepted, because of Ann's 20 min for Pets. That claim has changed since you were shown it.",
    )
    expect tallies(h) == ["Dishes 100:", "Pets 60:", "Trash 10:"]

    cy.click("Accept all")
    expect cy.texts(css("dialog li")).map(it => it.cut(':').1 else "")
      == [" 100 min", " 60 min", " 10 min"]
    home.accept(h.bo, dishes)
    wait(2s)
    cy.click("Accept them")
    expect cy.is_visible("You've accepted 3 claims.") and cy.count(css("#moves")) == 0
    expect h.anns_minutes() == (100, 60)
    expect cy.texts(css(".tally .muted")) == ["Still to answer: Bo", "Still to answer: Ann"]

    _ = floors.hand_in(h.cy, 15)
    bo = h.bo.client.open_tab("/")
    bo.click("Accept all")
    expect bo.texts(css("dialog li"))
      == ["Ann, Pets, this week: 60 min", "Cy, Floors, this week: 15 min"]
  })
}

test "accept all is offered for two claims, asks first, and leaves one that came later"
    with scenarios, test_tabs {
  play(() => {
    h = home.set_up()
    (pets, trash) = (h.with_chore("Pets", h.cy), h.with_chore("Trash", h.bo))
    home.skip_weeks(1)
    _ = h.hand_in(h.ann, 100)
    home.challenge(h.bo, pets.hand_in(h.cy, 20), 5)  // This is Cy's move, but not one to answer.
    cy = h.cy.client.open_tab("/")
    expect cy.count(css("#moves .pending")) == 2 and not cy.is_visible("Accept all")

    _ = h.hand_in(h.ann, 90, week: 1)
    wait(2s)
    expect not h.mom.open_tab("/").is_visible("Accept all")
    cy.click("Accept all")
    cy.click("Cancel")
    expect tallies(h) == ["Dishes 100:", "Pets 20:", "Dishes 90:"]

    cy.click("Accept all")
    _ = trash.hand_in(h.bo, 10, week: 1)
    wait(2s)
    expect cy.texts(css("dialog li"))
      == ["Ann, Dishes, last week: 100 min", "Ann, Dishes, this week: 90 min"]
    cy.click("Accept them")
    expect tallies(h) == ["Dishes 100: Cy", "Pets 20:", "Dishes 90: Cy", "Trash 10:"]
  })
}
