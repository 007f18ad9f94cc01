// Giving a chore to another child, and the question before that.
import calls { Edit }
import tasks
import test_tabs { css }
import server/scenarios
import ../claims
import ../home { offered, untold }
import ../leaving
import ../main { play }

test "a parent is told whose week a handover would take, and chooses when it begins"
    with scenarios, test_tabs {
  is_now = each(false, true)
  play(() => {
    h = home.set_up()
    home.skip_to("2027-03-07T18:00:00Z")
    tab = h.mom.open_tab("/chores")
    home.give_dishes_by_form(tab, "Bo")
    expect h.owners() == ["Ann"]
    expect tab.texts(css(".handover-question h2")) == ["The week of Mar 1 is Ann's"]
    expect tab.texts(css(".handover-question button"))
      == ["From next week", "From this week", "Cancel"]

    tab.click(if is_now { "From this week" } else { "From next week" })
    expect tab.count(css("dialog")) == 0
    (keeper, other) = if is_now { (copy h.bo, copy h.ann) } else { (copy h.ann, copy h.bo) }
    expect offered(keeper) == [0] and offered(other).is_empty()
    home.skip_to("2027-03-08T18:00:00Z")
    expect h.hand_in(other, 40) fails e and e.message == "That isn't your chore in that week."
    _ = h.hand_in(keeper, 40)
    expect h.owners() == ["Bo"]
  })
}

test "cancelling a handover saves none of the edit" with scenarios, test_tabs {
  play(() => {
    h = home.set_up()
    (tab, before) = (h.mom.open_tab("/chores"), h.listed())
    home.give_dishes_by_form(tab, "Bo", ceiling: 60)
    tab.click(css(".handover-question button", text: "Cancel"))
    expect h.listed() == before and tab.value("Ceiling, in minutes") == "60"
  })
}

test "a handover to someone who has moved out is refused with no question" with scenarios {
  play(() => {
    h = home.set_up()
    h.mom.send(Server.leaving.move_out(h.cy.id))
    expect h.mom.send(Server.chores.cost_of_handover(h.chore_id, h.cy.id)) is none
    expect h.edit_chore(it => it.owner_id = h.cy.id) fails e
      and e.message == "Cy has moved out. Give the chore to someone else."
  })
}

test "\"From next week\" is refused once the week that was asked about has ended"
    with scenarios, test_tabs {
  play(() => {
    h = home.set_up()
    home.skip_to("2027-03-07T23:58:00Z")
    tab = h.mom.open_tab("/chores")
    home.give_dishes_by_form(tab, "Bo", ceiling: 90)
    expect tab.is_visible("The week of Mar 1 is Ann's")
    home.skip_to("2027-03-08T00:01:00Z")
    tab.click("From next week")
    expect h.owners() == ["Ann"] and offered(h.ann) == [0, 1] and h.listed().setup.ceiling == 120
    expect tab.has_text(
      css("dialog"),
      "The week that you were asked about has ended, so nothing was saved.",
    )

    tab.click("Save")
    expect tab.is_visible("The week of Mar 8 is Ann's")
    tab.click("From this week")
    expect h.owners() == ["Bo"] and offered(h.ann) == [0] and h.listed().setup.ceiling == 90
  })
}

test "\"From this week\" is refused if the week has been claimed since" with scenarios, test_tabs {
  play(() => {
    h = home.set_up()
    tab = h.mom.open_tab("/chores")
    home.give_dishes_by_form(tab, "Bo")
    _ = h.hand_in(h.ann, 40)
    tab.click("From this week")
    expect h.owners() == ["Ann"]
    expect tab.has_text(css("dialog"), "That week now has a claim or a deal, so nothing was saved.")
    tab.click("Save")
    expect h.owners() == ["Ann", "Bo from 1"]
  })
}

test "\"From this week\" is refused if another parent has just given it to them from next"
    with scenarios {
  play(() => {
    h = home.set_up()
    asked = h.mom.send(Server.chores.cost_of_handover(h.chore_id, h.bo.id))
    h.give_from_next_week(h.mom, h.bo)
    setup = h.listed().setup
    expect h.mom.send(Server.chores.update(h.chore_id, asked, Edit.of(setup, setup))) fails e
      and e.message == "This chore has already been given to them, so nothing was saved."
  })
}

test "the handover question says when a deal puts off \"From next week\""
    with scenarios, test_tabs {
  play(() => {
    h = home.set_up()
    h.mom.send(h.covering(h.ann, h.cy))
    home.challenge(h.ann, h.hand_in(h.cy, 40), 30)
    home.skip_weeks(1)
    tab = h.mom.open_tab("/chores")
    home.give_dishes_by_form(tab, "Bo")
    expect not tab.has_text(css(".handover-question"), "deal")
    h.pass_on(h.cy, 30, from: 2)
    tab.click("From next week")
    expect h.owners() == ["Ann"]
    expect tab.has_text(css("dialog"), "That week now has a claim or a deal, so nothing was saved.")

    tab.click("Save")
    expect tab.is_visible("Next week is part of a deal, so “From next week” means from Apr 5.")
    tab.click("From next week")
    expect h.owners() == ["Ann", "Bo from 5"]
  })
}

test "a claim that's withdrawn as the chore is handed over doesn't lose its week" with scenarios {
  play(() => {
    h = home.set_up()
    (seen, setup) = (h.hand_in(h.ann, 40), h.listed().setup)
    to_bo = Edit.of(setup, Setup { ..setup, owner_id: h.bo.id })
    simulate(only: [], () => {
      (withdrawn, given) = tasks.all(
        () => h.ann.client.post_call(Server.claims.withdraw(seen)).status(),
        () => h.mom.post_call(Server.chores.update(h.chore_id, none, to_bo)),
      )

      expect withdrawn == 200 and (given.status() == 200 or given.contains(untold))
      expect offered(h.ann) == [0]
    })
  })
}
