// The first screen: claiming from it, and keeping it up to date.
import test_tabs { css, wait }
import server/scenarios { kill, start }
import ./home
import ./main { play }

test "a child claims their minutes, and their siblings accept" with scenarios, test_tabs {
  play(() => {
    h = home.set_up()
    (ann, bo, mom) = (h.ann.client.open_tab("/"), h.bo.client.open_tab("/"), h.mom.open_tab("/"))
    expect ann.is_visible("Mom's family · Mar 1 – Mar 7")
    expect bo.count(css(".due")) == 0 and mom.count(css(".due")) == 0
    expect ann.is_visible("You have 1 chore to claim for.")
      and bo.is_visible("You're all caught up.")

    ann.type("Minutes for Dishes, this week", "121")
    ann.type("Note on Dishes, this week", "Lasagna night")
    ann.click("Claim Dishes, this week")
    expect ann.is_visible("This chore is worth 120 minutes at most.")
    ann.type("Minutes for Dishes, this week", "45")
    ann.click("Claim Dishes, this week")
    wait(2s)
    expect ann.count(css(".due")) == 0
    expect ann.texts(css("#waiting button")) == ["Withdraw"]
      and mom.texts(css("#waiting button")) == ["Withdraw"]
    expect bo.texts(css("#moves .figure")) == ["45 min"] and bo.is_visible("“Lasagna night”")

    expect bo.is_visible("You have 1 claim to settle.")
    expect mom.is_visible("The children have 1 claim to settle.")

    bo.click("Accept Dishes, this week")
    expect bo.is_visible("You've accepted Ann's 45 min for Dishes. It isn't settled yet.")
    expect bo.is_visible("You're all caught up.") and bo.count(css(".pending button")) == 0
    wait(2s)
    expect ann.count(css(".pending")) == 1 and ann.count(css(".pending button")) == 0

    cy = h.cy.client.open_tab("/")
    cy.click("Accept Dishes, this week")
    expect cy.is_visible("Ann gets 45 min for Dishes.")
    wait(2s)
    expect ann.count(css(".pending")) == 0
  })
}

test "last week's chore can still be claimed, and shows what it earned before"
    with scenarios, test_tabs {
  play(() => {
    h = home.set_up()
    h.settle(h.hand_in(h.ann, 45))
    home.skip_weeks(2)
    ann = h.ann.client.open_tab("/")
    expect ann.texts(css(".due .heading small"))
      == ["Up to 120 min · 45 the week before", "Up to 120 min"]
    ann.type("Minutes for Dishes, last week", "30")
    ann.click("Claim Dishes, last week")
    expect ann.texts(css(".pending h3 + small")) == ["Ann, last week"]
    expect ann.count(css(".due")) == 1
  })
}

test "a claim whose reply is lost is saved once, and outlasts a restart" with scenarios, test_tabs {
  play(() => {
    h = home.set_up()
    ann = h.ann.client.open_tab("/")
    ann.type("Minutes for Dishes, this week", "45")
    ann.set_network(:lost_reply(1))
    ann.click("Claim Dishes, this week")
    kill()
    start([])
    wait(30s)
    expect ann.texts(css(".pending .figure")) == ["45 min"]
    expect not ann.has_text(css("body"), "already been claimed")
  })
}

test "a screen that's left open moves on to the new week" with scenarios, test_tabs {
  play(() => {
    h = home.set_up()
    ann = h.ann.client.open_tab("/")
    home.skip_weeks(1)
    wait(11m)
    expect ann.is_visible("Mom's family · Mar 8 – Mar 14") and ann.is_visible("Last week")
  })
}
