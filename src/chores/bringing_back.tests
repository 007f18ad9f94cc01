// Bringing a retired chore back.
import test_tabs { css }
import server/scenarios
import ../home
import ../leaving
import ../main { play }

test "a chore that's brought back can't be claimed for a week that it spent retired"
    with scenarios, test_tabs {
  play(() => {
    h = home.set_up()
    h.retire()
    home.skip_weeks(3)
    h.mom.send(Server.chores.bring_back(h.chore_id))
    expect h.hand_in(h.ann, 120, week: 2) fails e and e.message == "That chore was retired then."
    expect h.ann.client.open_tab("/").texts(css(".due button")) == ["Claim"]
    _ = h.hand_in(h.ann, 40, week: 3)
  })
}

test "a retired chore doesn't come back to someone who has left" with scenarios {
  play(() => {
    h = home.set_up()
    h.retire()
    h.mom.send(Server.leaving.move_out(h.ann.id))
    expect h.mom.send(Server.chores.bring_back(h.chore_id)) fails e
      and e.message.starts_with("Ann has moved out.")
    h.edit_chore(it => it.owner_id = h.bo.id)
    h.mom.send(Server.chores.bring_back(h.chore_id))
  })
}

test "a chore comes back to its owner for a week that was to be covered by someone who has left"
    with scenarios, test_tabs {
  play(() => {
    h = home.on_wednesday()
    h.mom.send(h.covering(h.ann, h.cy))
    h.mom.send(h.covering(h.ann, h.bo, week: 1))
    h.retire()
    h.mom.send(Server.leaving.move_out(h.bo.id))
    tab = h.mom.open_tab("/chores")
    tab.click("Bring back Dishes")
    expect not h.listed().is_retired and h.owners() == ["Cy", "Ann from 1"]
    expect tab.texts(css(".tile .name")) == ["Cy"]
    expect tab.texts(css(".handover")) == ["Goes to Ann on Mar 8."]

    h.mom.send(Server.leaving.move_back(h.bo.id))
    expect h.owners() == ["Cy", "Ann from 1"]
  })
}

test "a chore whose owner has left comes back once it's given to another"
    with scenarios, test_tabs {
  play(() => {
    h = home.on_wednesday()
    h.retire()
    h.mom.send(Server.leaving.move_out(h.ann.id))
    tab = h.mom.open_tab("/chores")
    tab.click("Bring back Dishes")
    expect tab.has_text(css("body"), "Ann has moved out. Give the chore to someone else.")
    home.give_dishes_by_form(tab, "Bo")
    tab.click("Bring back Dishes")
    expect h.owners() == ["Bo"] and home.offered(h.bo) == [0]
  })
}

test "a chore's new owner gets a last week that was left with someone who has gone" with scenarios {
  play(() => {
    h = home.withdrawn_after_handover()
    h.retire()
    h.mom.send(Server.leaving.move_out(h.ann.id))
    h.mom.send(Server.chores.bring_back(h.chore_id))
    expect h.owners() == ["Bo"]
  })
}

test "a chore that's brought back leaves a claimed week with the child who has moved out"
    with scenarios, test_tabs {
  play(() => {
    h = home.set_up()
    h.mom.send(h.covering(h.ann, h.bo))
    h.mom.send(h.covering(h.ann, h.cy, week: 1))
    h.settle(h.hand_in(h.bo, 40))
    h.retire()
    for child in [copy h.bo, copy h.cy] { h.mom.send(Server.leaving.move_out(child.id)) }
    h.mom.open_tab("/chores").click("Bring back Dishes")
    expect not h.listed().is_retired and h.owners() == ["Bo", "Ann from 1"]
    expect h.earnings(:week) == ["Bo 40", "Ann 0"] and home.offered(h.ann).is_empty()
  })
}
