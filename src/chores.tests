import test_tabs { css, wait }
import server/scenarios
import ./account { founder }
import ./home
import ./main { play }
import ./people { added }
import ./lineup

test "a parent adds a chore and gives it to another child" with scenarios, test_tabs {
  play(() => {
    mom = founder("Mom")
    tab = mom.open_tab("/chores")
    expect tab.is_visible("Add your children") and not tab.is_visible("Add a chore")
    (ann, _) = (added(mom, "Ann"), added(mom, "Bo"))
    anns_tab = ann.client.open_tab("/chores")

    tab.click("Add a chore")
    tab.type("Chore", "Dishes")
    tab.type("Who does it", "Ann")
    tab.click("dishes")
    tab.type("Weeks in a deal", "13")
    tab.click("Add")
    expect tab.is_visible("Choose from 1 to 12 weeks.")
    tab.type("Weeks in a deal", "2")
    tab.type("Ceiling, in minutes", "75")
    tab.click("Add")
    expect anns_tab.texts(css(".tile .terms")) == ["Up to 75 min · deals last 2 weeks"]
    expect anns_tab.texts(css(".tile .name")) == ["Ann"]
    expect anns_tab.count(css("main button")) == 0

    home.give_dishes_by_form(tab, "Bo")
    tab.click("From this week")
    wait(2s)  // for Ann's page to follow
    expect anns_tab.texts(css(".tile .name")) == ["Bo"]
  })
}

test "only a parent sets up chores, and only for their own children" with scenarios {
  play(() => {
    h = home.set_up()
    setup = copy h.mom.send(Server.chores.list()).chores[0].setup
    giving_away =
      Server.chores.update(h.chore_id, none, Edit.of(setup, Setup { ..setup, owner_id: h.bo.id }))
    expect h.ann.client.send(giving_away) fails e and e.kind is :forbidden
    expect h.ann.client.send(Server.chores.add(setup)) fails e and e.kind is :forbidden

    (dad, zed) = (added(h.mom, "Dad", :parent), added(founder("Pat"), "Zed"))
    for other in [dad, zed] {
      expect home.add_chore(h.mom, "Trash", other) fails e
        and e.message == "Choose one of your children."
      expect h.edit_chore(it => it.owner_id = other.id) fails e
        and e.message == "Choose one of your children."
    }
  })
}

test "a form that's out of date doesn't undo another parent's change" with scenarios {
  play(() => {
    h = home.set_up()
    seen = copy h.mom.send(Server.chores.list()).chores[0].setup
    h.edit_chore(it => it.owner_id = h.bo.id)
    renaming =
      Server.chores.update(h.chore_id, none, Edit.of(seen, Setup { ..seen, title: "Pots" }))
    expect h.mom.send(renaming) fails e and e.code == "changed_elsewhere"
  })
}

test "a retired chore can't be claimed until it's brought back" with scenarios, test_tabs {
  play(() => {
    h = home.set_up()
    tab = h.mom.open_tab("/chores")
    tab.click("Retire Dishes")
    tab.click("Retire it")
    expect tab.texts(css("#retired h3")) == ["Dishes"]
    expect h.hand_in(h.ann, 40) fails e and e.message == "That chore has been retired."
    expect h.mom.send(Server.lineup.current()).chores.is_empty()
    tab.click("Bring back Dishes")
    _ = h.hand_in(h.ann, 40)
  })
}

test "a chore that's brought back can't be claimed for a week that it spent retired"
    with scenarios, test_tabs {
  play(() => {
    h = home.set_up()
    h.retire()
    home.skip_weeks(3)
    h.mom.send(Server.chores.bring_back(h.chore_id))
    expect h.hand_in(h.ann, 120, week: 2) fails e and e.message == "That chore was retired then."
    expect h.ann.client.open_tab("/").texts(css(".due button")) == ["Claim"]
    _ = h.hand_in(h.ann, 40, week: 3)
  })
}

test "retiring a chore doesn't let a challenger off" with scenarios {
  play(() => {
    h = home.set_up()
    retiring = Server.chores.retire(h.chore_id)
    home.challenge(h.bo, h.hand_in(h.ann, 40), 30)
    expect h.mom.send(retiring) fails e
      and e.message == "Dishes has a claim that has to be settled first."
    h.pass_on(h.ann, 30, from: 1)
    for _ in 0..=3 {
      expect h.mom.send(retiring) fails e
        and e.message == "Dishes has a deal that has to run its course first."
      home.skip_weeks(1)
    }

    _ = h.with_chore("Trash", h.cy).hand_in(h.cy, 10, week: 4)  // Another chore's claim is no bar.
    expect h.bo.client.send(retiring) fails e and e.kind is :forbidden
    h.retire()
  })
}

test "a chore's name and description stay as they are until a challenger is free of it"
    with scenarios {
  play(() => {
    h = home.on_wednesday()
    home.challenge(h.bo, h.hand_in(h.ann, 120), 30)
    fixed = "so its name and what counts as done can't change yet."
    expect h.edit_chore(it => it = Setup { ..it, title: "Whole house", ceiling: 60 }) fails e
      and e.message == "Dishes has a challenge waiting, {fixed}"
    expect h.listed().setup.ceiling == 120
    h.edit_chore(it => it.ceiling = 60)
    h.edit_chore(it => it = Setup { ..it, kind: :car, deal_length: 1, owner_id: h.cy.id })
    h.pass_on(h.ann, 30, from: 1)

    home.skip_to("2027-03-28T23:59:00Z")
    in_deal = "Dishes has a deal that isn't over, {fixed}"
    expect h.edit_chore(it => it.title = "Whole house") fails e and e.message == in_deal
    expect h.edit_chore(it => it.note = "Every room") fails e and e.message == in_deal
    home.skip_to("2027-03-29T00:00:00Z")
    h.edit_chore(it => it = Setup { ..it, title: "Whole house", note: "Every room" })
  })
}
