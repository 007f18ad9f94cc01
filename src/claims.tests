import tasks
import test_tabs { BrowserTab, css, wait }
import server/scenarios { anonymous, kill, start }
import ./account { founder }
import ./board
import ./challenges
import ./home
import ./main { play }
import ./people { added }
import ./standings

test "a child claims once a week, for their own chore, up to its ceiling" with scenarios {
  play(() => {
    h = home.set_up()
    expect h.hand_in(h.bo, 40) fails e and e.message == "That isn't your chore in that week."
    expect h.hand_in(h.ann, 121) fails e and e.message == "This chore is worth 120 minutes at most."
    _ = h.hand_in(h.ann, 120)
    expect h.hand_in(h.ann, 40) fails e and e.message == "That week has already been claimed."
    home.skip_weeks(1)
    _ = h.hand_in(h.ann, 40, week: 1)
  })
}

test "a claim can be a week late, but not two, and never early" with scenarios {
  play(() => {
    h = home.set_up()
    expect h.hand_in(h.ann, 40, week: -1) fails e
      and e.message == "That isn't your chore in that week."
    home.skip_weeks(2)
    for week in [0, 3, 1_000_000_000] {
      expect h.hand_in(h.ann, 40, week: week) fails e
        and e.message == "You can only claim for this week or last week."
    }

    _ = h.hand_in(h.ann, 40, week: 2)
    _ = h.hand_in(h.ann, 40, week: 1)
  })
}

test "last week is claimed by whoever had the chore then" with scenarios {
  play(() => {
    h = home.set_up()
    home.skip_weeks(1)
    h.edit_chore(it => it.owner_id = h.bo.id)
    expect h.hand_in(h.bo, 40, week: 0) fails e and e.kind is :forbidden
    expect h.hand_in(h.ann, 40, week: 1) fails e and e.kind is :forbidden
    _ = h.hand_in(h.ann, 40, week: 0)
    _ = h.hand_in(h.bo, 40, week: 1)
  })
}

test "only a brother or sister accepts a claim, and only once" with scenarios {
  play(() => {
    h = home.set_up()
    accepting = Server.claims.accept(h.hand_in(h.ann, 40))
    expect h.ann.client.send(accepting) fails e and e.message == "You can't answer your own claim."
    expect h.mom.send(accepting) fails e
      and e.message == "Only a brother or sister can answer a claim."
    expect added(founder("Pat"), "Zed").client.send(accepting) fails e and e.kind is :not_found
    expect anonymous().send(accepting) fails e and e.kind is :signed_out
    expect not h.bo.client.send(accepting)
    expect h.bo.client.send(accepting) fails e
      and e.message == "You've already accepted this claim."
    expect h.cy.client.send(accepting)
    expect h.cy.client.send(accepting) fails e
      and e.message == "You've already accepted this claim."
  })
}

test "its owner or a parent can withdraw a claim until it's answered" with scenarios {
  play(() => {
    h = home.set_up()
    withdrawing = Server.claims.withdraw(h.hand_in(h.ann, 40))
    expect h.bo.client.send(withdrawing) fails e and e.message == "That isn't your claim."
    h.ann.client.send(withdrawing)
    h.mom.send(Server.claims.withdraw(h.hand_in(h.ann, 50)))

    seen = h.hand_in(h.ann, 30)
    home.accept(h.bo, seen)
    expect h.ann.client.send(Server.claims.withdraw(seen)) fails e
      and e.message.starts_with("Too late")
  })
}

test "someone who was looking at 20 minutes doesn't accept 120" with scenarios {
  play(() => {
    h = home.set_up()
    seen = h.hand_in(h.ann, 20)
    h.ann.client.send(Server.claims.withdraw(seen))
    expect h.bo.client.send(Server.claims.accept(seen)) fails e
      and e.message == "That claim has been withdrawn."
    _ = h.hand_in(h.ann, 120)
    expect h.bo.client.send(Server.claims.accept(seen)) fails e and e.code == "changed_elsewhere"
  })
}

test "a new week can be claimed once it's Monday where the family lives" with scenarios {
  play(() => {
    h = home.set_up()
    h.move_to("Asia/Tokyo")

    // A scene begins on Monday at 09:00 UTC, and midnight in Tokyo is at 15:00.
    scenarios.move_clock(24h * 6 + 5h)
    expect h.hand_in(h.ann, 40, week: 1) fails e and e.kind is :forbidden
    scenarios.move_clock(1h)
    _ = h.hand_in(h.ann, 40, week: 1)
  })
}

// ## The last day

test "claims that nobody answers come to count, and are then past answering"
    with scenarios, test_tabs {
  is_restarted = each(false, true)
  play(() => {
    h = home.set_up()
    trash = h.with_chore("Trash", h.bo)
    var anns = List<Seen<Terms>>()
    for week, day in ["03", "10", "17", "24"] {
      home.skip_to("2027-03-{day}T09:00:00Z")
      anns.push(h.hand_in(h.ann, 100, week: week))
      h.settle(trash.hand_in(h.bo, 10, week: week))
    }

    if is_restarted {
      kill()
      start([])
    }

    expect h.mom.send(Server.standings.recent(:month))
        .map(it => "{it.place} {it.child.name} {it.minutes}+{it.unsettled}")
      == ["1 Ann 200+200", "2 Bo 40+0", "3 Cy 0+0"]
    expect h.mom.send(Server.board.current()).pending.map(it => it.slot)
      == [h.slot(week: 2), h.slot(week: 3)]

    (seen, too_late) = (copy anns[1], "Too late: time ran out, so this claim stands.")
    expect h.bo.client.send(Server.claims.accept(seen)) fails e and e.message == too_late
    expect h.bo.client.send(Server.challenges.make(seen, home.described(), 30)) fails e
      and e.message == too_late
    for caller in [copy h.ann.client, copy h.mom] {
      expect caller.send(Server.claims.withdraw(seen)) fails e and e.message == too_late
    }

    ledger = h.mom.open_tab("/history").texts(css("tbody td")).chunks(6).map(it => it.join("|"))
    expect ledger.filter(row => row.starts_with("Dishes")) == [
      "Dishes|Mar 22, 2027|Ann|Waiting for an answer|100|",
      "Dishes|Mar 15, 2027|Ann|Waiting for an answer|100|",
      "Dishes|Mar 8, 2027|Ann|Time ran out, so the claim stands|100|100",
      "Dishes|Mar 1, 2027|Ann|Time ran out, so the claim stands|100|100",
    ]
  })
}

test "a claim's last day counts from its handing in, and ends in the family's time zone"
    with scenarios, test_tabs {
  play(() => {
    h = home.set_up()
    h.move_to("Asia/Tokyo")
    home.skip_to("2027-03-09T03:00:00Z")
    _ = h.hand_in(h.ann, 90)
    expect h.bo.client.open_tab("/").texts(css(".last-day"))
      == ["The last day to answer is Sunday, Mar 21. After that, 90 min stands."]

    home.skip_to("2027-03-21T14:59:00Z")
    expect h.anns_minutes() == (0, 90)
    expect h.retire() fails e and e.message == "Dishes has a claim that has to be settled first."

    home.skip_to("2027-03-21T15:00:00Z")
    expect h.anns_minutes() == (90, 0)
    tab = h.mom.open_tab("/chores")
    tab.click("Retire Dishes")
    expect tab.has_text(css("dialog"), "Ann won't be able to claim Dishes for the week of Mar 15.")
    tab.click("Retire it")
    expect h.listed().is_retired and h.anns_minutes() == (90, 0)
  })
}

test "an only child waits for the last day, which starts afresh after a withdrawal"
    with scenarios, test_tabs {
  play(() => {
    mom = founder("Mom")
    ann = added(mom, "Ann")
    slot = Slot { chore_id: home.add_chore(mom, "Dishes", ann), week: home.first_week() }
    home.skip_to("2027-03-03T09:00:00Z")
    ann.client.send(Server.claims.hand_in(slot, 60))
    seen = Seen.of(mom.send(Server.board.current()).pending[0].terms)
    expect ann.client.send(Server.claims.accept(seen)) fails e and e.kind is :forbidden

    home.skip_to("2027-03-08T09:00:00Z")
    ann.client.send(Server.claims.withdraw(seen))
    ann.client.send(Server.claims.hand_in(slot, 50))
    expect ann.client.open_tab("/").texts(css(".last-day strong")) == ["Sunday, Mar 21"]
    for (day, minutes) in [("15", 0), ("22", 50)] {
      home.skip_to("2027-03-{day}T00:00:00Z")
      expect mom.send(Server.standings.recent(:month)).map(it => it.minutes) == [minutes]
    }
  })
}

test "siblings who accept at the same time are both counted, and one of them settles it"
    with scenarios {
  play(() => {
    h = home.set_up()
    accepting = Server.claims.accept(h.hand_in(h.ann, 40))
    simulate(only: [], () => {
      (by_bo, by_cy) =
        tasks.all(() => h.bo.client.send(accepting), () => h.cy.client.send(accepting))
      expect by_bo != by_cy and h.anns_minutes() == (40, 0)
    })
  })
}

// ## Accept all

type Mishap = withdrawn | challenged | accepted | listed_twice | out_of_time

test "if one claim can't be accepted, none is, and the reason names it" with scenarios {
  (mishap, why) = each(
    (Mishap.withdrawn, "That claim has been withdrawn."),
    (:challenged, "Too late: Bo has challenged this claim, and that stands."),
    (:accepted, "You've already accepted this claim."),
    (:listed_twice, "You've already accepted this claim."),
    (:out_of_time, "Too late: time ran out, so this claim stands."),
  )

  play(() => {
    h = home.set_up()
    trash = h.with_chore("Trash", h.bo)
    dishes = h.hand_in(h.ann, 100)
    home.skip_weeks(1)
    var shown: List<Terms> = [trash.hand_in(h.bo, 10, week: 1).value, dishes.value]
    match mishap {
      :withdrawn => h.ann.client.send(Server.claims.withdraw(dishes))
      :challenged => home.challenge(h.bo, dishes, 30)
      :accepted => home.accept(h.cy, dishes)
      :listed_twice => shown.push(dishes.value)
      :out_of_time => home.skip_weeks(1)
    }

    before = h.mom.send(Server.board.current())
    expect h.cy.client.send(Server.claims.accept_all(Seen.of(shown))) fails e
      and e.message == "Nothing was accepted, because of Ann's 100 min for Dishes. {why}"
    expect h.mom.send(Server.board.current()) == before
  })
}

test "accept all is no way to accept one's own claim, or for a parent to" with scenarios {
  play(() => {
    h = home.set_up()
    accepting =
      home.accepting_all([h.with_chore("Trash", h.bo).hand_in(h.bo, 10), h.hand_in(h.ann, 100)])
    expect h.ann.client.send(accepting) fails e
      and e.message.ends_with("You can't answer your own claim.")
    expect h.mom.send(accepting) fails e
      and e.message.ends_with("Only a brother or sister can answer a claim.")
    expect added(founder("Pat"), "Zed").client.send(accepting) fails e and e.kind is :not_found
    expect h.mom.send(Server.board.current()).pending.all(it => it.line.accepted_by.is_empty())
  })
}

test "accept all and a withdrawal at the same time don't both go through" with scenarios {
  play(() => {
    h = home.set_up()
    (dishes, pets) = (h.hand_in(h.ann, 100), h.with_chore("Pets", h.ann).hand_in(h.ann, 20))
    simulate(only: [], () => {
      (accepted, withdrawn) = tasks.all(
        () => h.cy.client.post_call(home.accepting_all([dishes, pets])).status(),
        () => h.ann.client.post_call(Server.claims.withdraw(pets)).status(),
      )

      expect accepted < 500 and withdrawn < 500 and (accepted == 200) != (withdrawn == 200)
      expect h.mom.send(Server.board.current()).pending.map(it => it.line.accepted_by.size)
        == if accepted == 200 { [1, 1] } else { [0] }
    })
  })
}

// ## The question before a withdrawal

// Opens the question about the one claim on the screen, and returns what it promises.
fn ask_to_withdraw(tab: BrowserTab) -> Text {
  tab.click(css(".pending button", text: "Withdraw"))
  tab.texts(css("dialog p")).join(" ")
}

fn confirm_withdrawal(tab: BrowserTab) { tab.click(css("dialog button", text: "Withdraw")) }

test "a claim is kept if it's become too late to hand it in again since they were asked"
    with scenarios, test_tabs {
  (is_parent, is_asked_again) = (each(true, false), each(false, true))
  play(() => {
    h = home.set_up()
    home.skip_to("2027-03-14T23:58:00Z")
    _ = h.hand_in(h.ann, 40)
    tab = (if is_parent { h.mom } else { h.ann.client }).open_tab("/")
    expect ask_to_withdraw(tab) == "It can be handed in again."
    home.skip_to("2027-03-15T00:01:00Z")
    confirm_withdrawal(tab)
    expect h.anns_minutes() == (0, 40)
    expect tab.has_text(
      css("body"),
      "The claim was kept, since it's now too late to hand it in again.",
    )

    if is_asked_again {
      expect ask_to_withdraw(tab) == "It's too late to hand it in again, so it will earn nothing."
      confirm_withdrawal(tab)
    }

    home.skip_to("2027-03-22T09:00:00Z")
    expect h.anns_minutes() == (if is_asked_again { 0 } else { 40 }, 0)
  })
}

test "a claim is withdrawn after midnight if it can still be handed in again"
    with scenarios, test_tabs {
  is_refreshed = each(false, true)
  play(() => {
    h = home.set_up()
    home.skip_to("2027-03-07T23:58:00Z")
    _ = h.hand_in(h.ann, 40)
    ann = h.ann.client.open_tab("/")
    _ = ask_to_withdraw(ann)
    home.skip_to("2027-03-08T00:01:00Z")
    if is_refreshed { wait(11m) }
    confirm_withdrawal(ann)
    _ = h.hand_in(h.ann, 45)
    expect h.anns_minutes() == (0, 45)
  })
}

test "the question gives a ceiling that the claim is above" with scenarios, test_tabs {
  (is_parent, ceiling) = (each(false, true), each(chore.Minutes(30), 100))
  play(() => {
    h = home.set_up()
    _ = h.hand_in(h.ann, 100)
    home.skip_weeks(1)
    tab = (if is_parent { h.mom } else { h.ann.client }).open_tab("/")
    expect ask_to_withdraw(tab) == "It can be handed in again."
    h.edit_chore(it => it.ceiling = ceiling)
    wait(2s)
    confirm_withdrawal(tab)
    if ceiling == 100 {
      expect h.anns_minutes() == (0, 0)
      return
    }

    expect h.anns_minutes() == (0, 100)
    expect tab.has_text(css("body"), "The claim was kept, since the ceiling is now 30 minutes.")
    expect ask_to_withdraw(tab) == "It can be handed in again for 30 minutes at most."
    tab.click("Cancel")
    home.skip_to("2027-03-15T00:00:00Z")
    expect h.anns_minutes() == (100, 0)
  })
}

test "a claim is kept if what was said has changed for the better" with scenarios {
  play(() => {
    h = home.set_up()
    seen = h.hand_in(h.ann, 100)
    for (told, why) in [
      (Prospect.again(30, false), "the ceiling is now 120 minutes"),
      (:again(none, true), "it can now be handed in again straight away"),
    ] {
      expect h.mom.send(Server.claims.withdraw(seen, told: told)) fails e
        and e.message == "The claim was kept, since {why}."
    }
  })
}

test "the question says if a challenge has to be settled before a new claim"
    with scenarios, test_tabs {
  play(() => {
    h = home.set_up()
    home.skip_weeks(1)
    last_weeks = h.hand_in(h.ann, 50)
    _ = h.hand_in(h.ann, 40, week: 1)
    ann = h.ann.client.open_tab("/")
    ann.click("Withdraw Dishes, this week")
    home.challenge(h.bo, last_weeks, 30)
    wait(2s)
    confirm_withdrawal(ann)
    expect h.anns_minutes() == (0, 90)
    expect ann.has_text(
      css("body"),
      "The claim was kept, since a challenge now has to be settled before it can be handed in again.",
    )

    expect ask_to_withdraw(ann)
      == "It can be handed in again, but only once Ann has settled the challenge that's waiting for this chore."
    confirm_withdrawal(ann)
    ann.click(css(".take"))
    ann.click("Take it")
    _ = h.hand_in(h.ann, 45, week: 1)
    expect h.anns_minutes() == (30, 45)
  })
}
