import calls { Seen }
import test_tabs { css, wait }
import server/private_rows { Private }
import server/saved_state
import server/scenarios { kill, start }
import ./account { signed_in }
import ./challenges
import ./chore { Chore, Details, Turn }
import ./entry { Entry, Stage }
import ./home
import ./household { Family, Person, Profile, Role }
import ./leaving
import ./main { play }
import ./standings

test "a child claims their minutes, and their siblings accept" with scenarios, test_tabs {
  play(() => {
    h = home.set_up()
    (ann, bo, mom) = (h.ann.client.open_tab("/"), h.bo.client.open_tab("/"), h.mom.open_tab("/"))
    expect ann.is_visible("Mom's family · Mar 1 – Mar 7")
    expect bo.count(css(".due")) == 0 and mom.count(css(".due")) == 0
    expect ann.is_visible("You have 1 chore to claim for.")
      and bo.is_visible("You're all caught up.")

    ann.type("Minutes for Dishes, this week", "121")
    ann.type("Note on Dishes, this week", "Lasagna night")
    ann.click("Claim Dishes, this week")
    expect ann.is_visible("This chore is worth 120 minutes at most.")
    ann.type("Minutes for Dishes, this week", "45")
    ann.click("Claim Dishes, this week")
    wait(2s)
    expect ann.count(css(".due")) == 0
    expect ann.texts(css("#waiting button")) == ["Withdraw"]
      and mom.texts(css("#waiting button")) == ["Withdraw"]
    expect bo.texts(css("#moves .figure")) == ["45 min"] and bo.is_visible("“Lasagna night”")

    expect bo.is_visible("You have 1 claim to settle.")
    expect mom.is_visible("The children have 1 claim to settle.")

    bo.click("Accept Dishes, this week")
    expect bo.is_visible("You've accepted Ann's 45 min for Dishes. It isn't settled yet.")
    expect bo.is_visible("You're all caught up.") and bo.count(css(".pending button")) == 0
    wait(2s)
    expect ann.count(css(".pending")) == 1 and ann.count(css(".pending button")) == 0

    cy = h.cy.client.open_tab("/")
    cy.click("Accept Dishes, this week")
    expect cy.is_visible("Ann gets 45 min for Dishes.")
    wait(2s)
    expect ann.count(css(".pending")) == 0
  })
}

test "last week's chore can still be claimed, and shows what it earned before"
    with scenarios, test_tabs {
  play(() => {
    h = home.set_up()
    h.settle(h.hand_in(h.ann, 45))
    home.skip_weeks(2)
    ann = h.ann.client.open_tab("/")
    expect ann.texts(css(".due .heading small"))
      == ["Up to 120 min · 45 the week before", "Up to 120 min"]
    ann.type("Minutes for Dishes, last week", "30")
    ann.click("Claim Dishes, last week")
    expect ann.texts(css(".pending h3 + small")) == ["Ann, last week"]
    expect ann.count(css(".due")) == 1
  })
}

test "a withdrawn claim can be handed in again" with scenarios, test_tabs {
  play(() => {
    h = home.set_up()
    _ = h.hand_in(h.ann, 99)
    ann = h.ann.client.open_tab("/")
    ann.click("Withdraw Dishes, this week")
    ann.click(css("dialog button", text: "Withdraw"))
    expect ann.count(css(".pending")) == 0 and ann.value("Minutes for Dishes, this week") == ""
  })
}

test "a claim whose reply is lost is saved once, and outlasts a restart" with scenarios, test_tabs {
  play(() => {
    h = home.set_up()
    ann = h.ann.client.open_tab("/")
    ann.type("Minutes for Dishes, this week", "45")
    ann.set_network(:lost_reply(1))
    ann.click("Claim Dishes, this week")
    kill()
    start([])
    wait(30s)
    expect ann.texts(css(".pending .figure")) == ["45 min"]
    expect not ann.has_text(css("body"), "already been claimed")
  })
}

// ## Every sibling's say

test "a claim shows who has accepted it, and waits for the rest" with scenarios, test_tabs {
  play(() => {
    h = home.on_wednesday()
    seen = h.hand_in(h.ann, 120)
    cy = h.cy.client.open_tab("/")
    expect cy.texts(css(".tally li")) == ["Still to answer: Bo and Cy"]
    home.accept(h.bo, seen)
    expect h.anns_minutes() == (0, 120)

    mom = h.mom.open_tab("/")
    expect mom.texts(css(".tally li")) == ["Accepted by Bo", "Still to answer: Cy"]
    expect mom.texts(css(".last-day strong")) == ["Sunday, Mar 14"]
    expect mom.texts(css("#lineup small")) == ["Ann · Accepted by Bo. Not settled yet"]
    expect mom.count(css(".pending button")) == 0

    done = "You've already accepted this claim."
    expect home.accept(h.bo, seen) fails e and e.message == done
    expect home.challenge(h.bo, seen, 30) fails e and e.message == done
    for caller in [copy h.ann.client, copy h.mom] {
      expect caller.send(Server.claims.withdraw(seen)) fails e
        and e.message == "Too late: Bo has accepted this claim."
    }

    wait(2s)
    cy.click("Accept Dishes, this week")
    expect h.anns_minutes() == (120, 0)
    mom.visit("/history")
    expect mom.is_visible("Accepted by Bo and Cy")
  })
}

test "the siblings are whoever lives at home now, and a move settles nothing"
    with scenarios, test_tabs {
  play(() => {
    h = home.on_wednesday()
    seen = h.hand_in(h.ann, 120)
    home.accept(h.bo, seen)
    h.mom.send(Server.leaving.move_out(h.cy.id))
    mom = h.mom.open_tab("/")
    expect h.anns_minutes() == (0, 120)
    expect mom.texts(css(".tally li")) == ["Accepted by Bo", "Nobody is left to answer"]

    di = people.added(h.mom, "Di")
    mom.reload()
    expect mom.texts(css(".tally li")) == ["Accepted by Bo", "Still to answer: Di"]
    home.accept(di, seen)
    expect h.anns_minutes() == (120, 0)

    h.mom.send(Server.leaving.move_back(h.cy.id))
    (cy, too_late) =
      (signed_in("cy-login"), "Too late: this claim has been accepted, and is settled.")
    expect cy.send(Server.claims.accept(seen)) fails e and e.message == too_late
    expect cy.send(Server.challenges.make(seen, home.described(), 30)) fails e
      and e.message == too_late
    expect h.anns_minutes() == (120, 0)
  })
}

test "an acceptance outlasts a move, and is in the history when time runs out"
    with scenarios, test_tabs {
  play(() => {
    h = home.set_up()
    seen = h.hand_in(h.ann, 120)
    home.accept(h.bo, seen)
    h.mom.send(Server.leaving.move_out(h.bo.id))
    expect h.ann.client.send(Server.claims.withdraw(seen)) fails e
      and e.message == "Too late: Bo has accepted this claim."
    h.mom.send(Server.leaving.move_back(h.bo.id))
    bo = signed_in("bo-login").open_tab("/")
    expect bo.texts(css("#waiting .tally li")) == ["Accepted by Bo", "Still to answer: Cy"]

    home.skip_weeks(2)
    bo.visit("/history")
    expect bo.is_visible("Accepted by Bo. Time ran out, so the claim stands")
    expect h.anns_minutes() == (120, 0)
  })
}

test "how it works gives the rules about answers" with scenarios, test_tabs {
  play(() => {
    tab = home.set_up().ann.client.open_tab("/help")
    expect tab.has_text(
      css(".steps"),
      "It counts once they've all accepted, or if nobody challenges",
    )
    expect tab.is_visible("A claim is settled once all of them who live at home have accepted it.")
    expect tab.has_text(css("main"), "Its last day is the Sunday of the week after you hand it in.")
  })
}

// Ann's claims for the week of March 1, with none of the fields that have been added since.
fn older_data() -> State {
  var db = State {}
  db.families.put("mom", Private("mom", Family { name: "Family", zone: "UTC" }))
  for name in [household.Name("Ann"), "Bo", "Cy"] {
    person = Person { profile: Profile { name, color: :blue }, role: :child }
    db.people.put(name, Private("mom", person))
  }

  for (title, minutes, stage) in [
    (chore.Title("Dishes"), chore.Minutes(100), Stage.accepted("Bo")),
    ("Pets", 20, :open),
  ] {
    details = Details { title, kind: :other, note: "", ceiling: 120, deal_length: 3 }
    db.chores.put(("mom", title), Private("mom", Chore {
      details,
      turns: [Turn { child: "Ann", from: 0 }],
    }))

    handed_in = Claim { child: "Ann", minutes, note: "", stage }
    db.entries.put(("mom", home.first_week(), title), Private("mom", Entry.claimed(handed_in)))
  }

  db
}

test "an older claim stays settled, or counts as handed in during the week after its own" {
  (db, week) = (older_data(), home.first_week())
  (day, minutes, unsettled) = each((16, 100, 20), (21, 100, 20), (22, 120, 0))
  now = weeks.monday(week).start_of_day() + 24h * (day - 1)
  cy = access.actor(db, saved_state.fake_tx("Cy", now))
  anns = copy standings.between(db, cy, week, week)[0]
  expect (anns.minutes, anns.unsettled) == (minutes, unsettled)
  expect cy.unsettled(db).map((slot, it) => pending(db, cy, slot, it).last_day)
    == if day <= 21 { [time.Date.of(2027, 3, 21)] } else { [] }

  slot = Slot { chore_id: "Dishes", week }
  seen = Seen.of(Terms { slot, child: "Ann", minutes: 100, note: "", deal_length: 3 })
  expect claims.open_claim(db, cy, seen, :answer) fails e and e.message.starts_with("Too late")
  dishes = cy.entry(db, slot) else panic("it's saved")
  expect lines.of_entry(db, cy, slot, dishes).accepted_by.map(it => it.name) == ["Bo"]
}

// ## Accept all

// Each claim that isn't settled, with who has accepted it.
fn tallies(h: home.Home) -> List<Text> {
  h.mom.send(Server.board.current()).pending.map(it => {
    "{it.line.title} {it.terms.minutes}:{it.line.accepted_by.map(by => " {by.name}").join("")}"
  })
}

test "accept all takes exactly the claims that it listed, or none" with scenarios, test_tabs {
  play(() => {
    h = home.set_up()
    (pets, trash, floors) =
      (h.with_chore("Pets", h.ann), h.with_chore("Trash", h.bo), h.with_chore("Floors", h.cy))
    (dishes, twenty) = (h.hand_in(h.ann, 100), pets.hand_in(h.ann, 20))
    _ = trash.hand_in(h.bo, 10)

    cy = h.cy.client.open_tab("/")
    cy.click("Accept all")
    h.ann.client.send(Server.claims.withdraw(twenty))
    _ = pets.hand_in(h.ann, 60)
    wait(2s)
    expect cy.texts(css("dialog li")) == [
      "Ann, Dishes, this week: 100 min",
      "Ann, Pets, this week: 20 min",
      "Bo, Trash, this week: 10 min",
    ]
    cy.click("Accept them")
    expect cy.has_text(
      css("body"),
      "Nothing was accepted, because of Ann's 20 min for Pets. That claim has changed since you were shown it.",
    )
    expect tallies(h) == ["Dishes 100:", "Pets 60:", "Trash 10:"]

    cy.click("Accept all")
    expect cy.texts(css("dialog li")).map(it => it.cut(':').1 else "")
      == [" 100 min", " 60 min", " 10 min"]
    home.accept(h.bo, dishes)
    wait(2s)
    cy.click("Accept them")
    expect cy.is_visible("You've accepted 3 claims.") and cy.count(css("#moves")) == 0
    expect h.anns_minutes() == (100, 60)
    expect cy.texts(css(".tally .muted")) == ["Still to answer: Bo", "Still to answer: Ann"]

    _ = floors.hand_in(h.cy, 15)
    bo = h.bo.client.open_tab("/")
    bo.click("Accept all")
    expect bo.texts(css("dialog li"))
      == ["Ann, Pets, this week: 60 min", "Cy, Floors, this week: 15 min"]
  })
}

test "accept all is offered for two claims, asks first, and leaves one that came later"
    with scenarios, test_tabs {
  play(() => {
    h = home.set_up()
    (pets, trash) = (h.with_chore("Pets", h.cy), h.with_chore("Trash", h.bo))
    home.skip_weeks(1)
    _ = h.hand_in(h.ann, 100)
    home.challenge(h.bo, pets.hand_in(h.cy, 20), 5)  // This is Cy's move, but not one to answer.
    cy = h.cy.client.open_tab("/")
    expect cy.count(css("#moves .pending")) == 2 and not cy.is_visible("Accept all")

    _ = h.hand_in(h.ann, 90, week: 1)
    wait(2s)
    expect not h.mom.open_tab("/").is_visible("Accept all")
    cy.click("Accept all")
    cy.click("Cancel")
    expect tallies(h) == ["Dishes 100:", "Pets 20:", "Dishes 90:"]

    cy.click("Accept all")
    _ = trash.hand_in(h.bo, 10, week: 1)
    wait(2s)
    expect cy.texts(css("dialog li"))
      == ["Ann, Dishes, last week: 100 min", "Ann, Dishes, this week: 90 min"]
    cy.click("Accept them")
    expect tallies(h) == ["Dishes 100: Cy", "Pets 20:", "Dishes 90: Cy", "Trash 10:"]
  })
}

// ## Challenges

test "a sibling challenges, and the owner passes the chore on" with scenarios, test_tabs {
  play(() => {
    h = home.set_up()
    _ = h.hand_in(h.ann, 45)
    bo = h.bo.client.open_tab("/")
    bo.click("Challenge Dishes, this week")
    expect bo.texts(css(".stakes li")) == [
      "Either Ann gives in, and earns the figure you name.",
      "Or the chore is yours, at that figure for 3 weeks. You can't back out.",
    ]
    bo.type("Your figure, in minutes", "45")
    bo.click("Challenge")
    expect bo.has_text(css("dialog"), "Name a figure below 45.")
    bo.type("Slide to your figure", "25")
    expect bo.texts(css(".stakes li")) == [
      "Either Ann gives in, and earns 25 min.",
      "Or the chore is yours, at 25 min a week for 3 weeks. You can't back out.",
    ]
    bo.click("Challenge")
    expect bo.count(css("dialog")) == 0 and bo.count(css(".pending button")) == 0

    ann = h.ann.client.open_tab("/")
    expect ann.texts(css("#moves .figure")) == ["45 min", "25 min"]
    expect ann.texts(css(".duel .name")) == ["Ann", "Bo"]
    expect ann.texts(css(".choices strong")) == ["Take 25 min", "Keep 45 min, and pass it on"]
    expect ann.is_visible("Bo does it at 25 min for 3 weeks, starting next week.")
    ann.click(css(".pass"))
    ann.click("Pass it on")
    expect ann.is_visible("Dishes goes to Bo.")
    ann.visit("/chores")
    expect ann.is_visible("Goes to Bo on Mar 8.")
  })
}

test "an owner takes the lower figure" with scenarios, test_tabs {
  play(() => {
    h = home.set_up()
    home.challenge(h.bo, h.hand_in(h.ann, 45), 25)
    home.skip_weeks(1)
    ann = h.ann.client.open_tab("/")
    expect ann.is_visible("Bo does it at 25 min for 3 weeks, starting this week.")
    ann.click(css(".take"))
    ann.click("Take it")
    expect ann.texts(css(".due h3 + small")) == ["Up to 120 min · 25 the week before"]
  })
}

test "a sibling who is beaten to a challenge is told who got there first"
    with scenarios, test_tabs {
  play(() => {
    h = home.set_up()
    seen = h.hand_in(h.ann, 45)
    cy = h.cy.client.open_tab("/")
    cy.click("Challenge Dishes, this week")
    cy.type("Your figure, in minutes", "10")
    home.challenge(h.bo, seen, 25)
    wait(2s)
    cy.click("Challenge")
    expect cy.has_text(css("dialog"), "Too late: Bo has challenged this claim, and that stands.")
    expect cy.texts(css(".duel .figure")) == ["45 min", "25 min"]
  })
}

test "a challenge isn't made if the chore changes while its form is open"
    with scenarios, test_tabs {
  play(() => {
    h = home.set_up()
    _ = h.hand_in(h.ann, 45)
    bo = h.bo.client.open_tab("/")
    bo.click("Challenge Dishes, this week")
    bo.type("Your figure, in minutes", "30")
    h.edit_chore(it => it.note = "Every room")
    wait(2s)
    bo.click("Challenge")
    expect bo.count(css(".duel")) == 0
    expect bo.has_text(css("dialog"), "What counts as done: Every room")
    wait(2s)
    bo.click("Challenge")
    expect bo.texts(css(".duel .figure")) == ["45 min", "30 min"]
  })
}

test "a claim of one minute can only be accepted" with scenarios, test_tabs {
  play(() => {
    h = home.set_up()
    _ = h.hand_in(h.ann, 1)
    expect h.bo.client.open_tab("/").texts(css(".pending button")) == ["Fair enough"]
  })
}

test "a screen that's left open moves on to the new week" with scenarios, test_tabs {
  play(() => {
    h = home.set_up()
    ann = h.ann.client.open_tab("/")
    home.skip_weeks(1)
    wait(11m)
    expect ann.is_visible("Mom's family · Mar 8 – Mar 14") and ann.is_visible("Last week")
  })
}
