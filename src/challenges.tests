import tasks
import test_tabs { css, wait }
import server/scenarios { kill, start }
import ./account { signed_in }
import ./board
import ./leaving
import ./lineup
import ./home
import ./main { play }

test "a challenge comes from a sibling, and names a lower figure" with scenarios {
  play(() => {
    h = home.set_up()
    seen = h.hand_in(h.ann, 40)
    for figure in [Minutes(40), 41] {
      expect h.bo.client.send(Server.challenges.make(seen, home.described(), figure)) fails e
        and e.message == "Name a figure below 40."
    }

    challenging = Server.challenges.make(seen, home.described(), 39)
    expect h.ann.client.send(challenging) fails e
      and e.message == "You can't answer your own claim."
    expect h.mom.send(challenging) fails e and e.kind is :forbidden
    h.bo.client.send(challenging)
  })
}

test "only the first challenge stands, and nobody can undo it" with scenarios {
  play(() => {
    h = home.set_up()
    seen = h.hand_in(h.ann, 40)
    h.bo.client.send(Server.challenges.make(seen, home.described(), 30))

    too_late = "Too late: Bo has challenged this claim, and that stands."
    for sibling in [copy h.bo, copy h.cy] {
      expect sibling.client.send(Server.challenges.make(seen, home.described(), 35)) fails e
        and e.message == too_late
      expect sibling.client.send(Server.claims.accept(seen)) fails e and e.message == too_late
    }

    expect h.ann.client.send(Server.claims.withdraw(seen)) fails e and e.message == too_late
    expect h.mom.send(Server.claims.withdraw(seen)) fails e and e.message == too_late
  })
}

// Cy's acceptance leaves Bo free to challenge, but rules out the other two.
test "of several answers at the same time, just those that can go together are saved"
    with scenarios {
  play(() => {
    h = home.set_up()
    seen = h.hand_in(h.ann, 40)
    simulate(only: [], () => {
      statuses = tasks.map_index(4, i => match i {
        0 => h.bo.client.post_call(Server.challenges.make(seen, home.described(), 30)).status()
        1 => h.cy.client.post_call(Server.challenges.make(seen, home.described(), 20)).status()
        2 => h.cy.client.post_call(Server.claims.accept(seen)).status()
        else => h.ann.client.post_call(Server.claims.withdraw(seen)).status()
      })

      saved = [0, 1, 2, 3].filter(i => statuses[i] == 200)
      expect saved is [0] | [1] | [3] | [0, 2]
      expect statuses.all(status => status < 500)
    })
  })
}

test "a challenger isn't held to more weeks than they were shown" with scenarios {
  play(() => {
    h = home.set_up()
    seen = h.hand_in(h.ann, 40)
    h.edit_chore(it => it.deal_length = 12)
    expect h.bo.client.send(Server.challenges.make(seen, home.described(), 30)) fails e
      and e.code == "changed_elsewhere"
  })
}

test "a challenge from a screen with an older name or description is out of date" with scenarios {
  is_renamed = each(false, true)
  play(() => {
    h = home.set_up()
    seen = h.hand_in(h.ann, 40)
    h.edit_chore(it => if is_renamed { it.title = "Whole house" } else { it.note = "Every room" })

    expect h.bo.client.send(Server.challenges.make(seen, home.described(), 30)) fails e
      and e.code == "changed_elsewhere"
    home.accept(h.bo, seen)  // Accepting holds nobody to the chore.
  })
}

test "only its owner takes the lower figure for a challenged claim" with scenarios {
  play(() => {
    h = home.set_up()
    (seen, giving_in) = (h.hand_in(h.ann, 40), Server.challenges.take_lower(h.slot()))
    expect h.ann.client.send(giving_in) fails e and e.message == "Nobody has challenged this claim."
    h.bo.client.send(Server.challenges.make(seen, home.described(), 30))
    for other in [copy h.bo.client, copy h.cy.client, copy h.mom] {
      expect other.send(giving_in) fails e
        and e.message == "Only the claim's owner can decide that."
    }

    h.ann.client.send(giving_in)
    expect h.ann.client.send(giving_in) fails e
      and e.message == "You've already taken the lower figure."
  })
}

test "a sibling can challenge until the last minute, whoever has accepted"
    with scenarios, test_tabs {
  is_passed_on = each(true, false)
  play(() => {
    h = home.on_wednesday()
    seen = h.hand_in(h.ann, 120)
    home.accept(h.bo, seen)
    home.skip_to("2027-03-14T23:59:00Z")
    home.challenge(h.cy, seen, 30)

    home.skip_to("2027-03-15T09:00:00Z")
    ann = h.ann.client.open_tab("/")
    expect h.anns_minutes() == (0, 120)
    expect ann.texts(css(".last-day"))
      == ["The last day to choose is Sunday, Mar 21. After that, 30 min stands."]
    if is_passed_on {
      h.pass_on(h.ann, 30, from: 2)
      expect h.anns_minutes() == (120, 0)
      expect h.mom.send(Server.lineup.current()).deals
          .map(it => (copy it.line.child.name, it.first_week - home.first_week(), it.weeks))
        == [("Cy", 2, 3)]
    } else {
      home.skip_to("2027-03-22T00:00:00Z")
      expect h.anns_minutes() == (30, 0)
    }

    ann.visit("/history")
    ending = if is_passed_on {
      "Passed to Cy at 30 min"
    } else {
      "Time ran out, so Cy's figure stands"
    }

    expect ann.is_visible("Accepted by Bo. {ending}")
  })
}

// ## The page

test "a sibling challenges, and the owner passes the chore on" with scenarios, test_tabs {
  play(() => {
    h = home.set_up()
    _ = h.hand_in(h.ann, 45)
    bo = h.bo.client.open_tab("/")
    bo.click("Challenge Dishes, this week")
    expect bo.texts(css(".stakes li")) == [
      "Either Ann gives in, and earns the figure you name.",
      "Or the chore is yours, at that figure for 3 weeks. You can't back out.",
    ]
    bo.type("Your figure, in minutes", "45")
    bo.click("Challenge")
    expect bo.has_text(css("dialog"), "Name a figure below 45.")
    bo.type("Slide to your figure", "25")
    expect bo.texts(css(".stakes li")) == [
      "Either Ann gives in, and earns 25 min.",
      "Or the chore is yours, at 25 min a week for 3 weeks. You can't back out.",
    ]
    bo.click("Challenge")
    expect bo.count(css("dialog")) == 0 and bo.count(css(".pending button")) == 0

    ann = h.ann.client.open_tab("/")
    expect ann.texts(css("#moves .figure")) == ["45 min", "25 min"]
    expect ann.texts(css(".duel .name")) == ["Ann", "Bo"]
    expect ann.texts(css(".choices strong")) == ["Take 25 min", "Keep 45 min, and pass it on"]
    expect ann.is_visible("Bo does it at 25 min for 3 weeks, starting next week.")
    ann.click(css(".pass"))
    ann.click("Pass it on")
    expect ann.is_visible("Dishes goes to Bo.")
    ann.visit("/chores")
    expect ann.is_visible("Goes to Bo on Mar 8.")
  })
}

test "an owner takes the lower figure" with scenarios, test_tabs {
  play(() => {
    h = home.set_up()
    home.challenge(h.bo, h.hand_in(h.ann, 45), 25)
    home.skip_weeks(1)
    ann = h.ann.client.open_tab("/")
    expect ann.is_visible("Bo does it at 25 min for 3 weeks, starting this week.")
    ann.click(css(".take"))
    ann.click("Take it")
    expect ann.texts(css(".due h3 + small")) == ["Up to 120 min · 25 the week before"]
  })
}

test "a sibling who is beaten to a challenge is told who got there first"
    with scenarios, test_tabs {
  play(() => {
    h = home.set_up()
    seen = h.hand_in(h.ann, 45)
    cy = h.cy.client.open_tab("/")
    cy.click("Challenge Dishes, this week")
    cy.type("Your figure, in minutes", "10")
    home.challenge(h.bo, seen, 25)
    wait(2s)
    cy.click("Challenge")
    expect cy.has_text(css("dialog"), "Too late: Bo has challenged this claim, and that stands.")
    expect cy.texts(css(".duel .figure")) == ["45 min", "25 min"]
  })
}

test "a challenge isn't made if the chore changes while its form is open"
    with scenarios, test_tabs {
  play(() => {
    h = home.set_up()
    _ = h.hand_in(h.ann, 45)
    bo = h.bo.client.open_tab("/")
    bo.click("Challenge Dishes, this week")
    bo.type("Your figure, in minutes", "30")
    h.edit_chore(it => it.note = "Every room")
    wait(2s)
    bo.click("Challenge")
    expect bo.count(css(".duel")) == 0
    expect bo.has_text(css("dialog"), "What counts as done: Every room")
    wait(2s)
    bo.click("Challenge")
    expect bo.texts(css(".duel .figure")) == ["45 min", "30 min"]
  })
}

test "a claim of one minute can only be accepted" with scenarios, test_tabs {
  play(() => {
    h = home.set_up()
    _ = h.hand_in(h.ann, 1)
    expect h.bo.client.open_tab("/").texts(css(".pending button")) == ["Fair enough"]
  })
}

// ## The owner's last day

test "an owner can pass the chore on until the last minute of the last day"
    with scenarios, test_tabs {
  play(() => {
    h = home.on_wednesday()
    home.challenge(h.bo, h.hand_in(h.ann, 120), 30)
    home.skip_to("2027-03-14T23:59:00Z")
    (ann, mom) = (h.ann.client.open_tab("/"), h.mom.open_tab("/"))
    last_day = "The last day to choose is Sunday, Mar 14. After that, 30 min stands."
    expect ann.texts(css(".last-day")) == [last_day] and mom.texts(css(".last-day")) == [last_day]

    ann.click(css(".pass"))
    expect ann.has_text(css("dialog"), "You won't be able to claim for this week.")
    ann.click("Pass it on")
    expect h.anns_minutes() == (120, 0)
    expect h.mom.send(Server.lineup.current()).deals.map(it => (it.first_week, it.weeks))
      == [(home.first_week() + 1, 3)]
  })
}

test "an owner can't sit on a challenge and pass the chore on later" with scenarios, test_tabs {
  play(() => {
    h = home.on_wednesday()
    home.challenge(h.bo, h.hand_in(h.ann, 120), 30)
    home.skip_to("2027-03-15T00:00:00Z")
    expect h.anns_minutes() == (30, 0) and h.mom.send(Server.board.current()).pending.is_empty()

    too_late = "Time ran out, so the lower figure stands."
    expect h.pass_on(h.ann, 30, from: 2) fails e and e.message == too_late
    expect h.ann.client.send(Server.challenges.take_lower(h.slot())) fails e
      and e.message == too_late
    expect h.owners() == ["Ann"]
    ann = h.ann.client.open_tab("/")
    expect ann.texts(css(".due h3 + small"))
      == ["Up to 120 min · 30 the week before", "Up to 120 min"]
    expect ann.texts(css(".due button")) == ["Claim", "Claim"]
    ann.visit("/history")
    expect ann.texts(css("tbody td")).join("|")
      == "Dishes|Mar 1, 2027|Ann|Time ran out, so Bo's figure stands|120|30"

    h.mom.send(Server.leaving.move_out(h.bo.id))
    h.retire()
    kill()
    start([])
    expect h.anns_minutes() == (30, 0)
  })
}

test "an owner's last day counts from the challenge, and ends in the family's time zone"
    with scenarios {
  play(() => {
    h = home.set_up()
    h.move_to("Asia/Tokyo")
    home.skip_weeks(2)
    seen = h.hand_in(h.ann, 120, week: 1)
    home.skip_to("2027-03-23T09:00:00Z")
    home.challenge(h.bo, seen, 30)

    home.skip_to("2027-04-04T14:59:00Z")
    later = home.Home { ..h, mom: signed_in("mom@example.com") }  // A session only lasts a month.
    contest = later.mom.send(Server.board.current()).pending[0].contest else panic("it's waiting")
    expect "{contest.last_day}" == "2027-04-04" and later.anns_minutes(period: :season) == (0, 120)
    home.skip_to("2027-04-04T15:00:00Z")
    expect later.anns_minutes(period: :season) == (30, 0)
  })
}

test "an owner can't pile up claims behind a challenge" with scenarios, test_tabs {
  play(() => {
    h = home.set_up()
    pets = h.with_chore("Pets", h.ann)
    home.challenge(h.bo, h.hand_in(h.ann, 120), 30)
    home.skip_weeks(1)
    expect h.hand_in(h.ann, 120, week: 1) fails e and e.message.starts_with("Choose first")
    for week in 0..=1 { _ = pets.hand_in(h.ann, 20, week: week) }
    expect h.ann.client.open_tab("/").texts(css(".due .foot"))
      == ["Choose first: take the lower figure, or pass the chore on."]
    h.ann.client.send(Server.challenges.take_lower(h.slot()))
    _ = h.hand_in(h.ann, 120, week: 1)
  })
}

test "an owner who never chooses loses a week that they couldn't claim meanwhile"
    with scenarios, test_tabs {
  play(() => {
    h = home.set_up()
    seen = h.hand_in(h.ann, 100)
    home.skip_weeks(1)
    home.challenge(h.bo, seen, 60)
    home.skip_to("2027-03-21T09:00:00Z")
    choose = "Choose first: take the lower figure, or pass the chore on."
    expect home.offered(h.ann) == [1, 2]
    expect h.ann.client.open_tab("/").texts(css(".due .foot")) == [choose, choose]

    home.skip_to("2027-03-22T09:00:00Z")
    expect h.anns_minutes() == (60, 0)
    expect h.hand_in(h.ann, 40, week: 1) fails e
      and e.message == "You can only claim for this week or last week."
    for week in 2..=3 { _ = h.hand_in(h.ann, 40, week: week) }
  })
}
