import test_tabs { BrowserTab, css }
import server/scenarios
import ./board
import ./home
import ./main { play }
import ./people { Member }

// The weeks that a child's board offers them, counting from the scene's first.
fn offered(child: Member) -> List<Int> {
  child.client.send(Server.board.current()).due.map(due => due.slot.week - home.first_week())
}

fn give_to_bo(tab: BrowserTab) {
  tab.click("Edit Dishes")
  tab.type("Who does it", "Bo")
  tab.click("Save")
}

test "a parent is told whose week a handover would take, and chooses when it begins"
    with scenarios, test_tabs {
  is_now = each(false, true)
  play(() => {
    h = home.set_up()
    home.skip_to("2027-03-07T18:00:00Z")
    tab = h.mom.open_tab("/chores")
    give_to_bo(tab)
    expect h.owners() == ["Ann"]
    expect tab.texts(css(".handover-question h2")) == ["The week of Mar 1 is Ann's"]
    expect tab.texts(css(".handover-question button"))
      == ["From next week", "From this week", "Cancel"]

    tab.click(if is_now { "From this week" } else { "From next week" })
    expect tab.count(css("dialog")) == 0
    (keeper, other) = if is_now { (copy h.bo, copy h.ann) } else { (copy h.ann, copy h.bo) }
    expect offered(keeper) == [0] and offered(other).is_empty()
    home.skip_to("2027-03-08T18:00:00Z")
    expect h.hand_in(other, 40) fails e and e.message == "That isn't your chore in that week."
    _ = h.hand_in(keeper, 40)
    expect h.owners() == ["Bo"]
  })
}

test "a parent is shown the weeks that retiring or moving out would stop"
    with scenarios, test_tabs {
  play(() => {
    h = home.set_up()
    home.skip_weeks(1)
    tab = h.mom.open_tab("/chores")
    tab.click("Retire Dishes")
    expect offered(h.ann) == [0, 1]
    first = "Ann won't be able to claim Dishes for the week of Mar 1."
    expect tab.is_visible("{first} Ann won't be able to claim Dishes for the week of Mar 8.")
    tab.click("Cancel")
    expect offered(h.ann) == [0, 1]

    give_to_bo(tab)
    tab.click("From this week")
    tab.visit("/family")
    for answer in ["Cancel", "Move them out"] {
      expect offered(h.ann) == [0]
      tab.click("Manage Ann")
      tab.click("Move out")
      expect tab.is_visible(
        "They won't be able to sign in. Their minutes stay in the history. {first}"
      )
      tab.click(answer)
    }

    expect tab.texts(css(".who small"))[0] == "Moved out"
  })
}
