// Telling a parent of the unclaimed weeks that their change would take, whichever change it is.
import test_tabs { css }
import server/scenarios
import ./chores
import ./home { offered, untold }
import ./leaving
import ./main { play }

test "a parent is shown the weeks that retiring or moving out would stop"
    with scenarios, test_tabs {
  play(() => {
    h = home.set_up()
    home.skip_weeks(1)
    tab = h.mom.open_tab("/chores")
    tab.click("Retire Dishes")
    expect offered(h.ann) == [0, 1]
    first = "Ann won't be able to claim Dishes for the week of Mar 1."
    expect tab.texts(css("dialog li"))
      == [first, "Ann won't be able to claim Dishes for the week of Mar 8."]
    tab.click("Cancel")
    expect offered(h.ann) == [0, 1]

    home.give_dishes_by_form(tab, "Bo")
    tab.click("From this week")
    tab.visit("/family")
    for answer in ["Cancel", "Move them out"] {
      expect offered(h.ann) == [0]
      tab.click("Manage Ann")
      tab.click("Move out")
      expect tab.is_visible("They won't be able to sign in. Their minutes stay in the history.")
      expect tab.texts(css("dialog li")) == [first]
      tab.click(answer)
    }

    expect tab.texts(css(".who small"))[0] == "Moved out"
  })
}

test "a parent isn't asked before a handover or retiring that costs no unclaimed week"
    with scenarios, test_tabs {
  play(() => {
    h = home.set_up()
    h.settle(h.hand_in(h.ann, 40))
    tab = h.mom.open_tab("/chores")
    home.give_dishes_by_form(tab, "Bo")
    expect tab.count(css("dialog")) == 0 and h.owners() == ["Ann", "Bo from 1"]
    tab.click("Retire Dishes")
    expect tab.count(css("dialog")) == 0 and h.listed().is_retired
  })
}

test "a parent who was told of one unclaimed week doesn't take the next as well"
    with scenarios, test_tabs {
  play(() => {
    h = home.set_up()
    tab = h.mom.open_tab("/chores")
    home.give_dishes_by_form(tab, "Bo")
    told = h.mom.send(Server.chores.cost_of_retiring(h.chore_id)).map(loss => loss.week)
    home.skip_weeks(1)
    expect h.mom.send(Server.chores.retire(h.chore_id, told: told)) fails e and e.message == untold
    tab.click("From this week")
    expect tab.has_text(css("dialog"), untold) and offered(h.ann) == [0, 1]

    tab.click("Save")
    expect tab.is_visible("The week of Mar 8 is Ann's")
    tab.click("From this week")
    expect h.mom.send(Server.leaving.move_out(h.ann.id)) fails e and e.message == untold
  })
}

test "a parent who confirms retiring a chore in a later week is told so, and is asked afresh"
    with scenarios, test_tabs {
  play(() => {
    h = home.set_up()
    tab = h.mom.open_tab("/chores")
    tab.click("Retire Dishes")
    home.skip_weeks(1)
    tab.click("Retire it")
    expect tab.has_text(css("body"), untold) and not h.listed().is_retired
    tab.click("Retire Dishes")
    expect tab.count(css("dialog li")) == 2
  })
}

// access.tests can't get `leaving.cost` to show anything, since that takes a week that's over.
test "only the family's own parent is told what a change would cost" with scenarios {
  play(() => {
    (h, next_door) = (home.set_up(), home.set_up(prefix: "Other"))
    home.skip_weeks(1)
    h.edit_chore(it => it.owner_id = h.bo.id)
    handing_over = Server.chores.cost_of_handover(h.chore_id, h.cy.id)
    expect h.mom.send(handing_over) is not none
    expect h.cy.client.send(handing_over) fails e and e.kind is :forbidden
    expect next_door.mom.send(handing_over) fails e and e.kind is :not_found
    for asking in [Server.chores.cost_of_retiring(h.chore_id), Server.leaving.cost(h.ann.id)] {
      expect not h.mom.send(asking).is_empty()
      expect h.cy.client.send(asking) fails e and e.kind is :forbidden
      expect next_door.mom.send(asking) fails e and e.kind is :not_found
    }
  })
}
