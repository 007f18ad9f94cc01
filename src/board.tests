import test_tabs { css, wait }
import server/scenarios { kill, start }
import ./home
import ./main { play }

test "a child claims their minutes, and their siblings accept" with scenarios, test_tabs {
  play(() => {
    h = home.set_up()
    (ann, bo, mom) = (h.ann.client.open_tab("/"), h.bo.client.open_tab("/"), h.mom.open_tab("/"))
    expect ann.is_visible("Mom's family · Mar 1 – Mar 7")
    expect bo.count(css(".due")) == 0 and mom.count(css(".due")) == 0
    expect ann.is_visible("You have 1 chore to claim for.")
      and bo.is_visible("You're all caught up.")

    ann.type("Minutes for Dishes, this week", "121")
    ann.type("Note on Dishes, this week", "Lasagna night")
    ann.click("Claim Dishes, this week")
    expect ann.is_visible("This chore is worth 120 minutes at most.")
    ann.type("Minutes for Dishes, this week", "45")
    ann.click("Claim Dishes, this week")
    wait(2s)
    expect ann.count(css(".due")) == 0
    expect ann.texts(css("#waiting button")) == ["Withdraw"]
      and mom.texts(css("#waiting button")) == ["Withdraw"]
    expect bo.texts(css("#moves .figure")) == ["45 min"] and bo.is_visible("“Lasagna night”")

    expect bo.is_visible("You have 1 claim to settle.")
    expect mom.is_visible("The children have 1 claim to settle.")

    bo.click("Accept Dishes, this week")
    expect bo.is_visible("You've accepted Ann's 45 min for Dishes. It isn't settled yet.")
    expect bo.is_visible("You're all caught up.") and bo.count(css(".pending button")) == 0
    wait(2s)
    expect ann.count(css(".pending")) == 1 and ann.count(css(".pending button")) == 0

    cy = h.cy.client.open_tab("/")
    cy.click("Accept Dishes, this week")
    expect cy.is_visible("Ann gets 45 min for Dishes.")
    wait(2s)
    expect ann.count(css(".pending")) == 0
  })
}

test "last week's chore can still be claimed, and shows what it earned before"
    with scenarios, test_tabs {
  play(() => {
    h = home.set_up()
    h.settle(h.hand_in(h.ann, 45))
    home.skip_weeks(2)
    ann = h.ann.client.open_tab("/")
    expect ann.texts(css(".due .heading small"))
      == ["Up to 120 min · 45 the week before", "Up to 120 min"]
    ann.type("Minutes for Dishes, last week", "30")
    ann.click("Claim Dishes, last week")
    expect ann.texts(css(".pending h3 + small")) == ["Ann, last week"]
    expect ann.count(css(".due")) == 1
  })
}

test "a withdrawn claim can be handed in again" with scenarios, test_tabs {
  play(() => {
    h = home.set_up()
    _ = h.hand_in(h.ann, 99)
    ann = h.ann.client.open_tab("/")
    ann.click("Withdraw Dishes, this week")
    ann.click(css("dialog button", text: "Withdraw"))
    expect ann.count(css(".pending")) == 0 and ann.value("Minutes for Dishes, this week") == ""
  })
}

test "a claim whose reply is lost is saved once, and outlasts a restart" with scenarios, test_tabs {
  play(() => {
    h = home.set_up()
    ann = h.ann.client.open_tab("/")
    ann.type("Minutes for Dishes, this week", "45")
    ann.set_network(:lost_reply(1))
    ann.click("Claim Dishes, this week")
    kill()
    start([])
    wait(30s)
    expect ann.texts(css(".pending .figure")) == ["45 min"]
    expect not ann.has_text(css("body"), "already been claimed")
  })
}

// ## Challenges

test "a sibling challenges, and the owner passes the chore on" with scenarios, test_tabs {
  play(() => {
    h = home.set_up()
    _ = h.hand_in(h.ann, 45)
    bo = h.bo.client.open_tab("/")
    bo.click("Challenge Dishes, this week")
    bo.type("Your figure, in minutes", "45")
    bo.click("Challenge")
    expect bo.has_text(css("dialog"), "Name a figure below 45.")
    bo.type("Slide to your figure", "25")
    expect bo.texts(css(".stakes li")) == [
      "Either Ann gives in, and earns 25 min.",
      "Or the chore is yours, at 25 min a week for 3 weeks. You can't back out.",
    ]
    bo.click("Challenge")
    expect bo.count(css("dialog")) == 0 and bo.count(css(".pending button")) == 0

    ann = h.ann.client.open_tab("/")
    expect ann.texts(css("#moves .figure")) == ["45 min", "25 min"]
    expect ann.texts(css(".duel .name")) == ["Ann", "Bo"]
    expect ann.texts(css(".choices strong")) == ["Take 25 min", "Keep 45 min, and pass it on"]
    expect ann.is_visible("Bo does it at 25 min for 3 weeks, starting next week.")
    ann.click(css(".pass"))
    ann.click("Pass it on")
    expect ann.is_visible("Dishes goes to Bo.")
    ann.visit("/chores")
    expect ann.is_visible("Goes to Bo on Mar 8.")
  })
}

test "an owner takes the lower figure" with scenarios, test_tabs {
  play(() => {
    h = home.set_up()
    home.challenge(h.bo, h.hand_in(h.ann, 45), 25)
    home.skip_weeks(1)
    ann = h.ann.client.open_tab("/")
    expect ann.is_visible("Bo does it at 25 min for 3 weeks, starting this week.")
    ann.click(css(".take"))
    ann.click("Take it")
    expect ann.texts(css(".due h3 + small")) == ["Up to 120 min · 25 the week before"]
  })
}

test "a sibling who is beaten to a challenge is told who got there first"
    with scenarios, test_tabs {
  play(() => {
    h = home.set_up()
    seen = h.hand_in(h.ann, 45)
    cy = h.cy.client.open_tab("/")
    cy.click("Challenge Dishes, this week")
    cy.type("Your figure, in minutes", "10")
    home.challenge(h.bo, seen, 25)
    wait(2s)
    cy.click("Challenge")
    expect cy.has_text(css("dialog"), "Too late: Bo has challenged this claim, and that stands.")
    expect cy.texts(css(".duel .figure")) == ["45 min", "25 min"]
  })
}

test "a challenge isn't made if the chore changes while its form is open"
    with scenarios, test_tabs {
  play(() => {
    h = home.set_up()
    _ = h.hand_in(h.ann, 45)
    bo = h.bo.client.open_tab("/")
    bo.click("Challenge Dishes, this week")
    bo.type("Your figure, in minutes", "30")
    h.change_dishes(it => it.note = "Every room")
    wait(2s)
    bo.click("Challenge")
    expect bo.count(css(".duel")) == 0
    expect bo.has_text(css("dialog"), "What counts as done: Every room")
    wait(2s)
    bo.click("Challenge")
    expect bo.texts(css(".duel .figure")) == ["45 min", "30 min"]
  })
}

test "a claim of one minute can only be accepted" with scenarios, test_tabs {
  play(() => {
    h = home.set_up()
    _ = h.hand_in(h.ann, 1)
    expect h.bo.client.open_tab("/").texts(css(".pending button")) == ["Fair enough"]
  })
}

test "a screen that's left open moves on to the new week" with scenarios, test_tabs {
  play(() => {
    h = home.set_up()
    ann = h.ann.client.open_tab("/")
    home.skip_weeks(1)
    wait(11m)
    expect ann.is_visible("Mom's family · Mar 8 – Mar 14") and ann.is_visible("Last week")
  })
}
