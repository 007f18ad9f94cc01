import test_tabs { css, wait }
import server/scenarios
import ./account { founder }
import ./home
import ./main { play }
import ./people { added }

test "a parent adds a chore and gives it to another child" with scenarios, test_tabs {
  play(() => {
    mom = founder("Mom")
    tab = mom.open_tab("/chores")
    expect tab.is_visible("Add your children") and not tab.is_visible("Add a chore")
    (ann, _) = (added(mom, "Ann"), added(mom, "Bo"))
    anns_tab = ann.client.open_tab("/chores")

    tab.click("Add a chore")
    tab.type("Chore", "Dishes")
    tab.type("Who does it", "Ann")
    tab.click("dishes")
    tab.type("Weeks in a deal", "13")
    tab.click("Add")
    expect tab.is_visible("Choose from 1 to 12 weeks.")
    tab.type("Weeks in a deal", "2")
    tab.type("Ceiling, in minutes", "75")
    tab.click("Add")
    expect anns_tab.texts(css(".tile .terms")) == ["Up to 75 min · deals last 2 weeks"]
    expect anns_tab.texts(css(".tile .name")) == ["Ann"]
    expect anns_tab.count(css("main button")) == 0

    home.give_dishes_by_form(tab, "Bo")
    tab.click("From this week")
    wait(2s)  // for Ann's page to follow
    expect anns_tab.texts(css(".tile .name")) == ["Bo"]
  })
}

test "only a parent sets up chores, and only for their own children" with scenarios {
  play(() => {
    h = home.set_up()
    setup = copy h.mom.send(Server.chores.list()).chores[0].setup
    giving_away =
      Server.chores.update(h.chore_id, none, Edit.of(setup, Setup { ..setup, owner_id: h.bo.id }))
    expect h.ann.client.send(giving_away) fails e and e.kind is :forbidden
    expect h.ann.client.send(Server.chores.add(setup)) fails e and e.kind is :forbidden

    (dad, zed) = (added(h.mom, "Dad", :parent), added(founder("Pat"), "Zed"))
    for other in [dad, zed] {
      expect home.add_chore(h.mom, "Trash", other) fails e
        and e.message == "Choose one of your children."
      expect h.edit_chore(it => it.owner_id = other.id) fails e
        and e.message == "Choose one of your children."
    }
  })
}
