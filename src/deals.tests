import tasks
import test_tabs { css, wait }
import server/scenarios
import ./board
import ./home
import ./lineup
import ./main { play }

test "only its owner passes a chore on, and can't then take the lower figure too" with scenarios {
  play(() => {
    h = home.set_up()
    home.challenge(h.bo, h.hand_in(h.ann, 40), 30)
    passing = Server.deals.pass_on(h.offer(30, from: 1))
    for other in [copy h.bo.client, copy h.mom] {
      expect other.send(passing) fails e and e.kind is :forbidden
    }

    h.ann.client.send(passing)

    done = "You've already passed the chore on."
    expect h.ann.client.send(passing) fails e and e.message == done
    expect h.ann.client.send(Server.challenges.take_lower(h.slot())) fails e and e.message == done
  })
}

test "a challenger can't claim until their deal is over, and then has the chore" with scenarios {
  play(() => {
    h = home.set_up()
    home.challenge(h.bo, h.hand_in(h.ann, 40), 30)
    h.pass_on(h.ann, 30, from: 1)
    for week in 1..=3 {
      home.skip_weeks(1)
      expect h.hand_in(h.bo, 60, week: week) fails e
        and e.message == "That week's figure is fixed by a deal."
      expect h.hand_in(h.ann, 60, week: week) fails e and e.kind is :forbidden
    }

    home.skip_weeks(1)
    expect h.hand_in(h.ann, 60, week: 4) fails e and e.kind is :forbidden
    _ = h.hand_in(h.bo, 60, week: 4)
  })
}

test "an owner who waits is shown the deal's new start before it's made" with scenarios {
  play(() => {
    h = home.set_up()
    seen = h.hand_in(h.ann, 40)
    home.skip_weeks(1)
    again = h.hand_in(h.ann, 40, week: 1)
    home.challenge(h.bo, seen, 30)
    expect h.pass_on(h.ann, 30, from: 1) fails e and e.code == "changed_elsewhere"
    home.withdraw(h.ann, again)
    expect h.pass_on(h.ann, 30, from: 2) fails e and e.code == "changed_elsewhere"
    home.skip_weeks(1)
    expect h.pass_on(h.ann, 30, from: 1) fails e and e.code == "changed_elsewhere"
    h.pass_on(h.ann, 30, from: 2)
  })
}

test "an owner who confirms after Sunday is told that the deal would now take this week"
    with scenarios, test_tabs {
  (day, is_refreshed) = (each("08", "10"), each(false, true))
  play(() => {
    h = home.set_up()
    home.challenge(h.bo, h.hand_in(h.ann, 100), 60)
    home.skip_to("2027-03-07T23:58:00Z")
    ann = h.ann.client.open_tab("/")
    ann.click(css(".pass"))
    expect ann.has_text(css("dialog"), "for 3 weeks, starting next week.")
    home.skip_to("2027-03-{day}T00:01:00Z")
    if is_refreshed { wait(11m) }
    ann.click("Pass it on")
    expect h.owners() == ["Ann"] and ann.count(css(".duel")) == 1
    expect ann.has_text(css("body"), "A new week has begun, so nothing was saved. Choose again.")

    ann.click(css(".pass"))
    expect ann.has_text(
      css("dialog"),
      "starting this week. You won't be able to claim for this week.",
    )
    ann.click("Pass it on")
    for minutes in [60, 120, 180] {
      expect h.earnings(:season).sorted() == ["Ann 100", "Bo {minutes}", "Cy 0"]
      home.skip_weeks(1)
    }
  })
}

test "an owner who confirms just before midnight makes the deal" with scenarios, test_tabs {
  play(() => {
    h = home.set_up()
    home.challenge(h.bo, h.hand_in(h.ann, 100), 60)
    home.skip_to("2027-03-07T23:58:00Z")
    ann = h.ann.client.open_tab("/")
    ann.click(css(".pass"))
    home.skip_to("2027-03-07T23:59:00Z")
    ann.click("Pass it on")
    expect h.owners() == ["Ann", "Bo from 1"]
  })
}

test "a second deal on one chore waits for the first" with scenarios, test_tabs {
  play(() => {
    h = home.set_up()
    seen = h.hand_in(h.ann, 40)
    home.skip_weeks(1)
    home.challenge(h.cy, h.hand_in(h.ann, 40, week: 1), 20)
    home.challenge(h.bo, seen, 30)
    h.pass_on(h.ann, 20, from: 2, week: 1)
    h.pass_on(h.ann, 30, from: 5)
    expect h.mom.open_tab("/chores").texts(css(".handover"))
      == ["Goes to Cy on Mar 15.", "Goes to Bo on Apr 5."]
  })
}

test "a parent's handover waits until a deal is over" with scenarios {
  play(() => {
    h = home.set_up()
    home.challenge(h.bo, h.hand_in(h.ann, 40), 30)
    h.pass_on(h.ann, 30, from: 1)
    home.skip_weeks(1)
    h.edit_chore(it => it.owner_id = h.cy.id)
    listed = copy h.mom.send(Server.chores.list()).chores[0]
    expect listed.owner.name == "Bo"
      and listed.handovers.map(it => it.week) == [home.first_week() + 4]
  })
}

test "a deal replaces a handover that a parent had set for next week" with scenarios, test_tabs {
  play(() => {
    h = home.set_up()
    home.challenge(h.bo, h.hand_in(h.ann, 100), 60)
    h.give_from_next_week(h.mom, h.cy)
    tab = h.mom.open_tab("/chores")
    expect tab.texts(css(".handover")) == ["Goes to Cy on Mar 8."]
    h.pass_on(h.ann, 60, from: 1)
    wait(2s)
    expect tab.texts(css(".handover")) == ["Goes to Bo on Mar 8."]

    home.skip_weeks(4)
    expect home.offered(h.bo) == [4] and home.offered(h.cy).is_empty()
    expect h.earnings(:season) == ["Bo 180", "Ann 100", "Cy 0"]
  })
}

test "a deal begins in a week that a withdrawal has freed" with scenarios {
  play(() => {
    h = home.set_up()
    seen = h.hand_in(h.ann, 40)
    home.skip_weeks(1)
    again = h.hand_in(h.ann, 40, week: 1)
    home.challenge(h.bo, seen, 30)
    h.edit_chore(it => it.owner_id = h.cy.id)
    home.withdraw(h.ann, again)
    expect h.owners() == ["Ann", "Cy from 2"]
    h.pass_on(h.ann, 30, from: 1)
    expect h.owners() == ["Bo"]
  })
}

test "an old challenge doesn't cost a sibling the week that they've been working" with scenarios {
  play(() => {
    h = home.set_up()
    home.challenge(h.bo, h.hand_in(h.ann, 40), 30)
    h.edit_chore(it => it.owner_id = h.cy.id)
    home.skip_weeks(1)
    scenarios.move_clock(24h * 6)  // It's Sunday, and Cy has done the dishes all week.

    contest = h.ann.client.send(Server.board.current()).pending[0].contest else panic("challenged")
    h.ann.client.send(Server.deals.pass_on(Seen.of(contest.offer)))
    _ = h.hand_in(h.cy, 50, week: 1)
    expect h.owners() == ["Cy", "Bo from 2"]
  })
}

// Leaves week 2 free, just before Cy's deal for weeks 3 to 5. Bo's challenge to week 0, which is
// for `length` weeks, is still waiting.
fn free_week_before_a_deal(length: chore.DealLength) -> home.Home {
  h = home.set_up()
  home.skip_weeks(1)
  seen = h.hand_in(h.ann, 40)
  second = h.hand_in(h.ann, 40, week: 1)
  home.skip_weeks(1)
  again = h.hand_in(h.ann, 40, week: 2)
  h.edit_chore(it => it.deal_length = length)
  home.challenge(h.bo, Seen.of(claims.Terms { ..seen.value, deal_length: length }), 30)
  h.edit_chore(it => it.deal_length = 3)
  home.challenge(h.cy, second, 20)
  h.pass_on(h.ann, 20, from: 3, week: 1)
  home.withdraw(h.ann, again)
  h
}

test "a deal goes before another if it fits, and takes none of its weeks" with scenarios {
  (length, from, owners) =
    each((1, 2, "Bo, Cy from 3, Bo from 6"), (2, 6, "Ann, Cy from 3, Bo from 6"))

  play(() => {
    h = free_week_before_a_deal(length)
    offer = Offer { ..h.offer(30, from: from).value, weeks: length }
    h.ann.client.send(Server.deals.pass_on(Seen.of(offer)))
    expect h.owners().join(", ") == owners
  })
}

test "a parent's handover takes the free week before a deal, and resumes after it" with scenarios {
  play(() => {
    h = free_week_before_a_deal(3)
    h.edit_chore(it => it.owner_id = h.bo.id)
    expect h.owners() == ["Bo", "Cy from 3", "Bo from 6"]
  })
}

test "whatever fails while a chore is passed on, the whole deal is saved once" with scenarios {
  set_time_limit(5m)
  play(() => {
    h = home.set_up()
    home.challenge(h.bo, h.hand_in(h.ann, 40), 30)
    ann = h.ann.client.with_header("idempotency-key", "pass-1")
    passing = Server.deals.pass_on(h.offer(30, from: 1))
    simulate(() => { _ = ann.post_call(passing) })

    ann.send(passing)
    home.skip_weeks(4)
    expect h.earnings(:season) == ["Bo 90", "Ann 40", "Cy 0"]
  })
}

test "an owner who makes both choices at once gets just one of them" with scenarios {
  play(() => {
    h = home.set_up()
    home.challenge(h.bo, h.hand_in(h.ann, 40), 30)
    passing = Server.deals.pass_on(h.offer(30, from: 1))
    simulate(only: [], () => {
      (passed, lowered) = tasks.all(
        () => h.ann.client.post_call(passing).status() == 200,
        () => h.ann.client.post_call(Server.challenges.take_lower(h.slot())).status() == 200,
      )

      week = h.mom.send(Server.lineup.current())
      expect passed != lowered
      expect (week.chores[0].earned, week.deals.size)
        == if passed { (some(40), 1) } else { (some(30), 0) }
    })
  })
}
