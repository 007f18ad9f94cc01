import tasks
import test_tabs { BrowserTab, css, wait }
import server/scenarios
import ./account { founder }
import ./challenges
import ./claims
import ./history
import ./home { Home, offered }
import ./leaving
import ./main { play }
import ./people { added }

test "a covered week goes back by itself, with nobody there to see it" with scenarios {
  play(() => {
    h = home.on_wednesday()
    h.mom.send(h.covering(h.ann, h.cy, week: 1))
    expect h.owners() == ["Ann", "Cy from 1", "Ann from 2"]
    scenarios.kill()
    scenarios.start([])
    home.skip_to("2027-03-16T09:00:00Z")
    expect offered(h.ann) == [2] and offered(h.cy) == [1]
    expect h.hand_in(h.cy, 121, week: 1) fails e
      and e.message == "This chore is worth 120 minutes at most."
    _ = h.hand_in(h.cy, 120, week: 1)
  })
}

test "a handover that's already set still happens after a cover" with scenarios {
  play(() => {
    h = home.on_wednesday()
    h.give_from_next_week(h.mom, h.cy)
    h.mom.send(h.covering(h.ann, h.bo))
    expect h.owners() == ["Bo", "Cy from 1"]
    h.mom.send(h.covering(h.cy, h.ann, week: 1))
    expect h.owners() == ["Bo", "Ann from 1", "Cy from 2"]
  })
}

test "a cover is undone by another, outlasts an edit and gives way to a handover" with scenarios {
  play(() => {
    h = home.on_wednesday()
    h.mom.send(h.covering(h.ann, h.bo))
    h.mom.send(h.covering(h.ann, h.cy, week: 1))
    expect h.owners() == ["Bo", "Cy from 1", "Ann from 2"]
    h.mom.send(h.covering(h.bo, h.ann))
    expect h.owners() == ["Ann", "Cy from 1", "Ann from 2"]
    h.edit_chore(it => it.ceiling = 150)
    expect h.owners() == ["Ann", "Cy from 1", "Ann from 2"]
    h.give_from_next_week(h.mom, h.bo)
    expect h.owners() == ["Ann", "Bo from 1"]
  })
}

test "the child who's covered for can challenge the claim" with scenarios {
  play(() => {
    h = home.on_wednesday()
    h.mom.send(h.covering(h.ann, h.bo))
    home.challenge(h.ann, h.hand_in(h.bo, 100), 60)
    h.bo.client.send(Server.challenges.take_lower(h.slot()))
    expect h.earnings(:week) == ["Bo 60", "Ann 0", "Cy 0"]
    expect h.mom.send(Server.history.season(0)).lines.map(it => (it.slot, it.child.name))
      == [(h.slot(), "Bo")]
    expect h.owners() == ["Bo", "Ann from 1"]
  })
}

test "a child who covers can pass the chore on, and a deal takes a covered week" with scenarios {
  play(() => {
    h = home.on_wednesday()
    h.mom.send(h.covering(h.ann, h.bo))
    h.mom.send(h.covering(h.ann, h.bo, week: 1))
    home.challenge(h.cy, h.hand_in(h.bo, 100), 60)
    h.pass_on(h.bo, 60, from: 1)
    expect h.owners() == ["Bo", "Cy from 1"]
  })
}

test "a cover that isn't allowed is refused with the reason, and changes nothing" with scenarios {
  play(() => {
    h = home.set_up()
    (trash, dad, pat) = (h.with_chore("Trash", h.bo), added(h.mom, "Dad", :parent), founder("Pat"))
    zed = added(pat, "Zed")
    h.mom.send(Server.leaving.move_out(h.cy.id))
    trash.retire()
    for (call, reason) in [
      (h.covering(h.ann, h.cy), "Cy has moved out. Give the chore to someone else."),
      (trash.covering(h.bo, h.ann), "That chore has been retired."),
      (h.covering(h.ann, h.bo, week: 2), "Only this week or next week can be covered."),
      (h.covering(h.ann, h.bo, week: -1), "That week is over, so it can't change hands."),
      (h.covering(h.ann, h.ann), "That week is already Ann's. Choose another child."),
      (h.covering(h.ann, dad), "Choose one of your children."),
      (h.covering(h.ann, zed), "Choose one of your children."),
    ] {
      expect h.mom.send(call) fails e and e.message == reason
    }

    expect h.bo.client.send(h.covering(h.ann, h.bo)) fails e and e.kind is :forbidden
    expect pat.send(h.covering(h.ann, each(copy h.bo, copy zed))) fails e and e.kind is :not_found
    expect h.owners() == ["Ann"] and trash.owners() == ["Bo"]
  })
}

test "a week that's claimed or part of a deal can't be covered" with scenarios {
  play(() => {
    h = home.on_wednesday()
    home.challenge(h.bo, h.hand_in(h.ann, 40), 30)
    h.pass_on(h.ann, 30, from: 1)
    expect h.mom.send(h.covering(h.ann, h.cy)) fails e
      and e.message == "That week has been claimed, so it can't change hands."
    expect h.mom.send(h.covering(h.bo, h.cy, week: 1)) fails e
      and e.message == "That week is part of a deal, so it can't change hands."
    expect h.owners() == ["Ann", "Bo from 1"]
  })
}

test "a child who is to cover a week can't be moved out until that's undone" with scenarios {
  play(() => {
    h = home.on_wednesday()
    h.mom.send(h.covering(h.ann, h.bo, week: 1))
    expect h.mom.send(Server.leaving.move_out(h.bo.id)) fails e
      and e.message == "Bo has a chore to claim for before it changes hands."
    h.mom.send(h.covering(h.bo, h.ann, week: 1))
    h.mom.send(Server.leaving.move_out(h.bo.id))
  })
}

test "of a claim and two covers at the same time, just one gets the week" with scenarios {
  play(() => {
    h = home.on_wednesday()
    dad = added(h.mom, "Dad", :parent)
    simulate(only: [], () => {
      (by_ann, by_bo, by_cy) = tasks.all(
        () => h.ann.client.post_call(Server.claims.hand_in(h.slot(), 40)).status(),
        () => h.mom.post_call(h.covering(h.ann, h.bo)).status(),
        () => dad.client.post_call(h.covering(h.ann, h.cy)).status(),
      )

      statuses = [by_ann, by_bo, by_cy]
      expect statuses.all(it => it < 500) and statuses.count(it => it == 200) == 1
      expect h.owners()
        == if by_ann == 200 {
          ["Ann"]
        } else {
          [if by_bo == 200 { "Bo" } else { "Cy" }, "Ann from 1"]
        }
    })
  })
}

// ## The form

const next_week = "Next week, Mar 8 – Mar 14"

fn choose(tab: BrowserTab, week: Str, child: Str) {
  tab.click("Cover a week of Dishes")
  tab.click(week)
  tab.type("Who covers it", child)
}

// Who the card says has the chore, and then its moves.
fn card(tab: BrowserTab) -> List<Text> {
  tab.texts(css(".tile .name")) + tab.texts(css(".tile .handover"))
}

fn notice(tab: BrowserTab) -> Text { tab.texts(css("dialog .alert")).join("|") }

test "a parent is told whose week it is, and the child who covers it earns the minutes"
    with scenarios, test_tabs {
  play(() => {
    h = home.on_wednesday()
    tab = h.mom.open_tab("/chores")
    for answer in ["Cancel", "Confirm"] {
      expect card(tab) == ["Ann"] and offered(h.ann) == [0]
      choose(tab, "This week, Mar 1 – Mar 7", "Bo")
      expect notice(tab)
        == "That week is Ann's. Ann won't be able to claim Dishes for the week of Mar 1."
      tab.click(answer)
      expect tab.count(css("dialog")) == 0
    }

    expect card(tab) == ["Bo", "Goes to Ann on Mar 8."]
    expect h.hand_in(h.ann, 40) fails e and e.message == "That isn't your chore in that week."
    seen = h.hand_in(h.bo, 40)
    home.accept(h.cy, seen)
    expect h.earnings(:week) == ["Ann 0", "Bo 0", "Cy 0"]
    home.accept(h.ann, seen)
    expect h.earnings(:week) == ["Bo 40", "Ann 0", "Cy 0"]

    home.skip_to("2027-03-08T09:00:00Z")
    expect h.hand_in(h.bo, 40, week: 1) fails e
      and e.message == "That isn't your chore in that week."
    _ = h.hand_in(h.ann, 40, week: 1)
  })
}

test "the card shows both moves of next week's cover" with scenarios, test_tabs {
  play(() => {
    tab = home.on_wednesday().mom.open_tab("/chores")
    choose(tab, next_week, "Cy")
    tab.click("Confirm")
    expect card(tab) == ["Ann", "Goes to Cy on Mar 8.", "Goes to Ann on Mar 15."]
  })
}

test "the form for a cover follows whose each week is, and offers the other children"
    with scenarios, test_tabs {
  play(() => {
    h = home.on_wednesday()
    h.give_from_next_week(h.mom, h.cy)
    h.mom.send(h.covering(h.ann, h.bo))
    tab = h.mom.open_tab("/chores")
    choose(tab, "This week, Mar 1 – Mar 7", "Cy")
    expect tab.texts(css("option")) == ["Choose…", "Ann", "Cy"]
    tab.click(next_week)
    expect tab.texts(css("option")) == ["Choose…", "Ann", "Bo"] and tab.is_disabled("Confirm")
    expect notice(tab)
      == "That week is Cy's. Cy won't be able to claim Dishes for the week of Mar 8."
    tab.type("Who covers it", "Ann")
    tab.click("Confirm")
    expect card(tab) == ["Bo", "Goes to Ann on Mar 8.", "Goes to Cy on Mar 15."]
  })
}

// Has Mom choose Bo just before a week ends, and confirm just after, once her page has refreshed.
fn confirm_after_midnight(h: Home, week: Str) -> BrowserTab {
  home.skip_to("2027-03-07T23:58:00Z")
  tab = h.mom.open_tab("/chores")
  choose(tab, week, "Bo")
  home.skip_to("2027-03-08T00:01:00Z")
  _ = home.add_chore(h.mom, "Trash", h.cy)
  wait(2s)
  expect tab.is_visible("Trash") and tab.is_checked(week)
  tab.click("Confirm")
  tab
}

test "a cover is for the dates that were shown, though a new week has begun"
    with scenarios, test_tabs {
  play(() => {
    h = home.set_up()
    expect confirm_after_midnight(h, next_week).count(css("dialog")) == 0
    expect h.owners() == ["Bo", "Ann from 2"] and offered(h.ann) == [0] and offered(h.bo) == [1]
  })
}

test "a week that has ended since it was shown isn't covered, and nor is the next"
    with scenarios, test_tabs {
  play(() => {
    h = home.set_up()
    tab = confirm_after_midnight(h, "This week, Mar 1 – Mar 7")
    expect tab.texts(css(".form-error")) == ["That week is over, so it can't change hands."]
    expect not tab.is_checked("This week, Mar 8 – Mar 14") and tab.is_disabled("Confirm")
    expect h.owners() == ["Ann"] and offered(h.ann) == [0, 1]
  })
}

test "a cover is refused if its week has gone to someone else, and can then be chosen afresh"
    with scenarios, test_tabs {
  play(() => {
    h = home.on_wednesday()
    (tab, dad) = (h.mom.open_tab("/chores"), added(h.mom, "Dad", :parent))
    choose(tab, next_week, "Bo")
    h.give_from_next_week(dad.client, h.cy)
    wait(2s)  // for Mom's page to follow
    expect card(tab) == ["Ann", "Goes to Cy on Mar 8."]
    expect notice(tab).starts_with("That week is Ann's.")
    tab.click("Confirm")
    expect tab.texts(css(".form-error")) == ["That week has gone to Cy since you were shown it."]
    expect h.owners() == ["Ann", "Cy from 1"]

    expect notice(tab).starts_with("That week is Cy's.") and tab.is_disabled("Confirm")
    tab.type("Who covers it", "Bo")
    tab.click("Confirm")
    expect h.owners() == ["Ann", "Bo from 1", "Cy from 2"]
  })
}

test "a parent is told if the chore was retired while they chose a cover"
    with scenarios, test_tabs {
  play(() => {
    h = home.on_wednesday()
    tab = h.mom.open_tab("/chores")
    choose(tab, next_week, "Bo")
    h.retire()
    wait(2s)
    tab.click("Confirm")
    expect notice(tab) == "That chore has been retired." and h.owners() == ["Ann"]
  })
}

test "only a parent is offered a cover, for a chore in use and by a child at home"
    with scenarios, test_tabs {
  play(() => {
    h = home.set_up()
    h.mom.send(Server.leaving.move_out(h.cy.id))
    h.with_chore("Trash", h.bo).retire()
    for child in [copy h.ann, copy h.bo] {
      expect not child.client.open_tab("/chores").has_text(css("main"), "Cover a week")
      expect child.client.send(Server.covers.choices(h.chore_id)) fails e and e.kind is :forbidden
    }

    tab = h.mom.open_tab("/chores")
    expect tab.texts(css("#retired button")) == ["Bring back", "Edit"]
    tab.click("Cover a week of Dishes")
    expect tab.texts(css("option")) == ["Choose…", "Bo"]
    tab.click("Cancel")

    h.mom.send(Server.leaving.move_out(h.bo.id))
    tab.click("Cover a week of Dishes")
    expect notice(tab) == "No other child lives at home." and tab.is_disabled("Confirm")
  })
}

test "the form says why a claimed week can't be covered" with scenarios, test_tabs {
  play(() => {
    h = home.on_wednesday()
    _ = h.hand_in(h.ann, 40)
    tab = h.mom.open_tab("/chores")
    tab.click("Cover a week of Dishes")
    expect tab.is_checked(next_week)
    tab.type("Who covers it", "Bo")
    tab.click("This week, Mar 1 – Mar 7")
    expect notice(tab) == "That week has been claimed, so it can't change hands."
    expect tab.is_disabled("Confirm")
  })
}

test "a cover whose reply is lost isn't then refused as out of date" with scenarios, test_tabs {
  play(() => {
    tab = home.on_wednesday().mom.open_tab("/chores")
    choose(tab, next_week, "Bo")
    tab.set_network(:lost_reply(1))
    tab.click("Confirm")
    wait(1m)
    expect tab.count(css("dialog")) == 0
    expect card(tab) == ["Ann", "Goes to Bo on Mar 8.", "Goes to Ann on Mar 15."]
  })
}

test "how it works has a line about covers" with scenarios, test_tabs {
  play(() => {
    tab = home.set_up().ann.client.open_tab("/help")
    expect tab.has_text(css("main"), "A parent can have a sibling cover this week or next.")
  })
}
