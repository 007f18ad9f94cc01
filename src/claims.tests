// Handing in a claim, and its last day. The rest of claims.stet is tested in accepting.tests,
// accept_all.tests and withdrawing.tests.
import test_tabs { css }
import server/scenarios { kill, start }
import ./account { founder }
import ./board
import ./challenges
import ./home
import ./main { play }
import ./people { added }
import ./standings
import ./chores

test "a child claims once a week, for their own chore, up to its ceiling" with scenarios {
  play(() => {
    h = home.set_up()
    expect h.hand_in(h.bo, 40) fails e and e.message == "That isn't your chore in that week."
    expect h.hand_in(h.ann, 121) fails e and e.message == "This chore is worth 120 minutes at most."
    _ = h.hand_in(h.ann, 120)
    expect h.hand_in(h.ann, 40) fails e and e.message == "That week has already been claimed."
    home.skip_weeks(1)
    _ = h.hand_in(h.ann, 40, week: 1)
  })
}

test "a lower ceiling applies to last week, but not to a claim that's already in" with scenarios {
  play(() => {
    h = home.set_up()
    home.skip_weeks(1)
    _ = h.hand_in(h.ann, 100, week: 1)
    h.edit_chore(it => it.ceiling = 30)
    expect h.hand_in(h.ann, 31) fails e and e.message == "This chore is worth 30 minutes at most."
    _ = h.hand_in(h.ann, 30)
    home.skip_weeks(2)
    expect h.anns_minutes() == (130, 0)
  })
}

test "a claim can be a week late, but not two, and never early" with scenarios {
  play(() => {
    h = home.set_up()
    expect h.hand_in(h.ann, 40, week: -1) fails e
      and e.message == "That isn't your chore in that week."
    home.skip_weeks(2)
    for week in [0, 3, 1_000_000_000] {
      expect h.hand_in(h.ann, 40, week: week) fails e
        and e.message == "You can only claim for this week or last week."
    }

    _ = h.hand_in(h.ann, 40, week: 2)
    _ = h.hand_in(h.ann, 40, week: 1)
  })
}

test "last week is claimed by whoever had the chore then" with scenarios {
  play(() => {
    h = home.set_up()
    home.skip_weeks(1)
    h.edit_chore(it => it.owner_id = h.bo.id)
    expect h.hand_in(h.bo, 40, week: 0) fails e and e.kind is :forbidden
    expect h.hand_in(h.ann, 40, week: 1) fails e and e.kind is :forbidden
    _ = h.hand_in(h.ann, 40, week: 0)
    _ = h.hand_in(h.bo, 40, week: 1)
  })
}

test "a new week can be claimed once it's Monday where the family lives" with scenarios {
  play(() => {
    h = home.set_up()
    h.move_to("Asia/Tokyo")

    // A scene begins on Monday at 09:00 UTC, and midnight in Tokyo is at 15:00.
    scenarios.move_clock(24h * 6 + 5h)
    expect h.hand_in(h.ann, 40, week: 1) fails e and e.kind is :forbidden
    scenarios.move_clock(1h)
    _ = h.hand_in(h.ann, 40, week: 1)
  })
}

test "a claim that's wrong in several ways is always refused for the same one" with scenarios {
  play(() => {
    h = home.set_up()
    h.retire()
    expect h.hand_in(h.bo, 121, week: 1) fails e and e.message == "That chore has been retired."

    // It spent all of week 1 retired. Week 2 is claimed, and that claim is challenged.
    home.skip_weeks(2)
    h.mom.send(Server.chores.bring_back(h.chore_id))
    home.challenge(h.bo, h.hand_in(h.ann, 40, week: 2), 30)
    out_of_reach = "You can only claim for this week or last week."
    not_yours = "That isn't your chore in that week."
    for (caller, week, reason) in [
      (copy h.bo.client, 0, out_of_reach),
      (copy h.mom, 3, out_of_reach),
      (copy h.bo.client, 1, not_yours),
      (copy h.mom, 2, not_yours),
      (copy h.ann.client, 1, "That chore was retired then."),
      (copy h.ann.client, 2, "That week has already been claimed."),
    ] {
      expect caller.send(Server.claims.hand_in(h.slot(week: week), 121)) fails e
        and e.message == reason
    }

    home.skip_weeks(1)
    expect h.hand_in(h.ann, 121, week: 3) fails e and e.message.starts_with("Choose first")
  })
}

// ## The last day

test "claims that nobody answers come to count, and are then past answering"
    with scenarios, test_tabs {
  is_restarted = each(false, true)
  play(() => {
    h = home.set_up()
    trash = h.with_chore("Trash", h.bo)
    var anns = List<Seen<Terms>>()
    for week, day in ["03", "10", "17", "24"] {
      home.skip_to("2027-03-{day}T09:00:00Z")
      anns.push(h.hand_in(h.ann, 100, week: week))
      h.settle(trash.hand_in(h.bo, 10, week: week))
    }

    if is_restarted {
      kill()
      start([])
    }

    expect h.mom.send(Server.standings.recent(:month))
        .map(it => "{it.place} {it.child.name} {it.minutes}+{it.unsettled}")
      == ["1 Ann 200+200", "2 Bo 40+0", "3 Cy 0+0"]
    expect h.mom.send(Server.board.current()).pending.map(it => it.slot)
      == [h.slot(week: 2), h.slot(week: 3)]

    (seen, too_late) = (copy anns[1], "Too late: time ran out, so this claim stands.")
    expect h.bo.client.send(Server.claims.accept(seen)) fails e and e.message == too_late
    expect h.bo.client.send(Server.challenges.make(seen, home.described(), 30)) fails e
      and e.message == too_late
    for caller in [copy h.ann.client, copy h.mom] {
      expect caller.send(Server.claims.withdraw(seen)) fails e and e.message == too_late
    }

    ledger = h.mom.open_tab("/history").texts(css("tbody td")).chunks(6).map(it => it.join("|"))
    expect ledger.filter(row => row.starts_with("Dishes")) == [
      "Dishes|Mar 22, 2027|Ann|Waiting for an answer|100|",
      "Dishes|Mar 15, 2027|Ann|Waiting for an answer|100|",
      "Dishes|Mar 8, 2027|Ann|Time ran out, so the claim stands|100|100",
      "Dishes|Mar 1, 2027|Ann|Time ran out, so the claim stands|100|100",
    ]
  })
}

test "a claim's last day counts from its handing in, and ends in the family's time zone"
    with scenarios, test_tabs {
  play(() => {
    h = home.set_up()
    h.move_to("Asia/Tokyo")
    home.skip_to("2027-03-09T03:00:00Z")
    _ = h.hand_in(h.ann, 90)
    expect h.bo.client.open_tab("/").texts(css(".last-day"))
      == ["The last day to answer is Sunday, Mar 21. After that, 90 min stands."]

    home.skip_to("2027-03-21T14:59:00Z")
    expect h.anns_minutes() == (0, 90)
    expect h.retire() fails e and e.message == "Dishes has a claim that has to be settled first."

    home.skip_to("2027-03-21T15:00:00Z")
    expect h.anns_minutes() == (90, 0)
    tab = h.mom.open_tab("/chores")
    tab.click("Retire Dishes")
    expect tab.has_text(css("dialog"), "Ann won't be able to claim Dishes for the week of Mar 15.")
    tab.click("Retire it")
    expect h.listed().is_retired and h.anns_minutes() == (90, 0)
  })
}

test "an only child waits for the last day, which starts afresh after a withdrawal"
    with scenarios, test_tabs {
  play(() => {
    mom = founder("Mom")
    ann = added(mom, "Ann")
    slot = Slot { chore_id: home.add_chore(mom, "Dishes", ann), week: home.first_week() }
    home.skip_to("2027-03-03T09:00:00Z")
    ann.client.send(Server.claims.hand_in(slot, 60))
    seen = Seen.of(mom.send(Server.board.current()).pending[0].terms)
    expect ann.client.send(Server.claims.accept(seen)) fails e and e.kind is :forbidden

    home.skip_to("2027-03-08T09:00:00Z")
    ann.client.send(Server.claims.withdraw(seen))
    ann.client.send(Server.claims.hand_in(slot, 50))
    expect ann.client.open_tab("/").texts(css(".last-day strong")) == ["Sunday, Mar 21"]
    for (day, minutes) in [("15", 0), ("22", 50)] {
      home.skip_to("2027-03-{day}T00:00:00Z")
      expect mom.send(Server.standings.recent(:month)).map(it => it.minutes) == [minutes]
    }
  })
}
