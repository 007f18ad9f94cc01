// Retiring a chore. unclaimed.tests has the question before it.
import test_tabs { css }
import server/scenarios
import ../home
import ../lineup
import ../main { play }

test "a retired chore can't be claimed until it's brought back" with scenarios, test_tabs {
  play(() => {
    h = home.set_up()
    tab = h.mom.open_tab("/chores")
    tab.click("Retire Dishes")
    tab.click("Retire it")
    expect tab.texts(css("#retired h3")) == ["Dishes"]
    expect h.hand_in(h.ann, 40) fails e and e.message == "That chore has been retired."
    expect h.mom.send(Server.lineup.current()).chores.is_empty()
    tab.click("Bring back Dishes")
    _ = h.hand_in(h.ann, 40)
  })
}

test "retiring a chore doesn't let a challenger off" with scenarios {
  play(() => {
    h = home.set_up()
    retiring = Server.chores.retire(h.chore_id)
    home.challenge(h.bo, h.hand_in(h.ann, 40), 30)
    expect h.mom.send(retiring) fails e
      and e.message == "Dishes has a claim that has to be settled first."
    h.pass_on(h.ann, 30, from: 1)
    for _ in 0..=3 {
      expect h.mom.send(retiring) fails e
        and e.message == "Dishes has a deal that has to run its course first."
      home.skip_weeks(1)
    }

    _ = h.with_chore("Trash", h.cy).hand_in(h.cy, 10, week: 4)  // Another chore's claim is no bar.
    expect h.bo.client.send(retiring) fails e and e.kind is :forbidden
    h.retire()
  })
}
