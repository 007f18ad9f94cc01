import tasks
import test_tabs { css }
import server/scenarios { anonymous }
import ./account
import ./board
import ./challenges
import ./home
import ./main { play }
import ./people
import ./standings

test "a child who moves out can't sign in, and keeps their minutes" with scenarios, test_tabs {
  play(() => {
    h = home.set_up()
    h.settle(h.hand_in(h.ann, 40))
    h.edit_chore(it => it.owner_id = h.bo.id)
    tab = h.mom.open_tab("/family")
    tab.click("Manage Ann")
    tab.click("Move out")
    tab.click("Move them out")
    expect tab.texts(css(".who small"))[0] == "Moved out"

    signing_in = Server.account.sign_in("ann-login", "a-password")
    expect h.ann.client.send(Server.account.me()) fails e and e.kind is :signed_out
    expect anonymous().send(signing_in) fails e and e.kind is :forbidden
    expect home.add_chore(h.mom, "Trash", h.ann) fails e and e.kind is :invalid

    home.skip_weeks(1)
    expect h.mom.send(Server.standings.recent(:month)).map(it => it.child.name)
      == ["Ann", "Bo", "Cy"]
    expect h.mom.send(Server.standings.recent(:week)).map(it => it.child.name) == ["Bo", "Cy"]

    tab.reload()
    tab.click("Manage Ann")
    tab.click("Move back in")
    anonymous().send(signing_in)
  })
}

test "the question before moving a parent out speaks of passwords, and none changes"
    with scenarios, test_tabs {
  play(() => {
    h = home.set_up()
    _ = people.added(h.mom, "Dad", :parent)
    tab = h.mom.open_tab("/family")
    tab.click("Manage Dad")
    tab.click("Move out")
    expect tab.has_text(
      css("dialog"),
      "They may know the others' passwords, so those should be changed.",
    )
    tab.click("Move them out")
    expect tab.texts(css(".who small"))[3] == "Moved out"
    anonymous().send(Server.account.sign_in("ann-login", "a-password"))
  })
}

test "moving out isn't a way to back out, or to abandon a chore" with scenarios {
  play(() => {
    h = home.set_up()
    (ann_leaves, bo_leaves) = (Server.leaving.move_out(h.ann.id), Server.leaving.move_out(h.bo.id))
    expect h.mom.send(ann_leaves) fails e and e.message.starts_with("Ann still has chores.")
    home.challenge(h.bo, h.hand_in(h.ann, 40), 30)
    expect h.mom.send(ann_leaves) fails e and e.message.starts_with("Ann has a claim")
    expect h.mom.send(bo_leaves) fails e and e.message.starts_with("Bo has made a challenge")
    h.pass_on(h.ann, 30, from: 1)
    h.edit_chore(it => it.owner_id = h.cy.id)
    expect h.mom.send(bo_leaves) fails e and e.message.starts_with("Bo has a deal")
    expect h.cy.client.send(ann_leaves) fails e and e.kind is :forbidden
    h.mom.send(ann_leaves)
  })
}

test "a child who still has this week's chore can't be moved out" with scenarios {
  is_claimed = each(false, true)
  play(() => {
    h = home.withdrawn_after_handover()
    ann_leaves = Server.leaving.move_out(h.ann.id)
    expect h.mom.send(ann_leaves) fails e
      and e.message == "Ann has a chore to claim for before it changes hands."

    if is_claimed { h.settle(h.hand_in(h.ann, 40)) } else { home.skip_weeks(1) }

    told: List<Unclaimed> = if is_claimed {
      []
    } else {
      [Unclaimed { slot: h.slot(), child: h.ann.id }]
    }

    h.mom.send(Server.leaving.move_out(h.ann.id, told: told))
  })
}

test "a child who challenges as they're moved out does one or the other" with scenarios {
  play(() => {
    h = home.set_up()
    seen = h.hand_in(h.ann, 40)
    simulate(only: [], () => {
      (challenged, moved) = tasks.all(
        () => h.bo.client.post_call(Server.challenges.make(seen, home.described(), 30)).status(),
        () => h.mom.post_call(Server.leaving.move_out(h.bo.id)).status(),
      )

      expect challenged < 500 and moved < 500 and (challenged == 200) != (moved == 200)
      expect (h.mom.send(Server.board.current()).pending[0].contest is none) == (moved == 200)
    })
  })
}

test "of two parents who move each other out at once, one stays" with scenarios {
  play(() => {
    mom = account.founder("Mom")
    (dad, gran) = (people.added(mom, "Dad", :parent), people.added(mom, "Gran", :parent))
    simulate(only: [], () => {
      (first, second) = tasks.all(
        () => dad.client.post_call(Server.leaving.move_out(gran.id)).status(),
        () => gran.client.post_call(Server.leaving.move_out(dad.id)).status(),
      )

      expect first < 500 and second < 500 and (first == 200) != (second == 200)
      expect mom.send(Server.people.overview()).relatives.count(it => it.has_left) == 1
    })
  })
}
