// Editing a chore.
import calls { Edit }
import test_tabs { css }
import server/scenarios
import ../home { untold }
import ../leaving
import ../main { play }

test "a form that's out of date doesn't undo another parent's change" with scenarios {
  play(() => {
    h = home.set_up()
    seen = copy h.mom.send(Server.chores.list()).chores[0].setup
    h.edit_chore(it => it.owner_id = h.bo.id)
    renaming =
      Server.chores.update(h.chore_id, none, Edit.of(seen, Setup { ..seen, title: "Pots" }))
    expect h.mom.send(renaming) fails e and e.code == "changed_elsewhere"
  })
}

test "a chore's name and description stay as they are until a challenger is free of it"
    with scenarios {
  play(() => {
    h = home.on_wednesday()
    home.challenge(h.bo, h.hand_in(h.ann, 120), 30)
    fixed = "so its name and what counts as done can't change yet."
    expect h.edit_chore(it => it = Setup { ..it, title: "Whole house", ceiling: 60 }) fails e
      and e.message == "Dishes has a challenge waiting, {fixed}"
    expect h.listed().setup.ceiling == 120
    h.edit_chore(it => it.ceiling = 60)
    h.edit_chore(it => it = Setup { ..it, kind: :car, deal_length: 1, owner_id: h.cy.id })
    h.pass_on(h.ann, 30, from: 1)

    home.skip_to("2027-03-28T23:59:00Z")
    in_deal = "Dishes has a deal that isn't over, {fixed}"
    expect h.edit_chore(it => it.title = "Whole house") fails e and e.message == in_deal
    expect h.edit_chore(it => it.note = "Every room") fails e and e.message == in_deal
    home.skip_to("2027-03-29T00:00:00Z")
    h.edit_chore(it => it = Setup { ..it, title: "Whole house", note: "Every room" })
  })
}

test "a chore's new name is shown for its past weeks too" with scenarios, test_tabs {
  play(() => {
    h = home.set_up()
    h.settle(h.hand_in(h.ann, 100))
    home.skip_weeks(1)
    _ = h.hand_in(h.ann, 90, week: 1)
    h.edit_chore(it => it.title = "Lawn")
    expect h.mom.open_tab("/history").texts(css("tbody td")).chunks(6).map(it => it.join("|")) == [
      "Lawn|Mar 8, 2027|Ann|Waiting for an answer|90|",
      "Lawn|Mar 1, 2027|Ann|Accepted by Bo and Cy|100|100",
    ]
  })
}

test "an edit that's wrong in several ways is always refused for the same one" with scenarios {
  play(() => {
    h = home.set_up()
    ask = Server.chores.cost_of_handover(h.chore_id, h.bo.id)
    old_question = h.mom.send(ask) else panic("Ann hasn't claimed")
    home.challenge(h.bo, h.hand_in(h.ann, 40), 30)
    h.mom.send(Server.leaving.move_out(h.cy.id))
    home.skip_weeks(1)

    // This one is about the right week, but names a start that the handover wouldn't have.
    question = h.mom.send(ask) else panic("Ann hasn't claimed")
    slipped = HandoverQuestion { ..question, next_free: question.next_free + 1 }

    setup = h.listed().setup
    (to_bo, to_cy) = (Setup { ..setup, owner_id: h.bo.id }, Setup { ..setup, owner_id: h.cy.id })
    renamed = Setup { ..to_cy, title: "Lawn" }
    stale = Server.chores.update(h.chore_id, old_question, Edit.of(to_bo, renamed))
    expect h.mom.send(stale) fails e and e.code == "changed_elsewhere"

    held = "Dishes has a challenge waiting, so its name and what counts as done can't change yet."
    gone = "Cy has moved out. Give the chore to someone else."
    ended = "The week that you were asked about has ended, so nothing was saved."
    given = "This chore has already been given to them, so nothing was saved."
    taken = "That week now has a claim or a deal, so nothing was saved."
    (now, later) = (Start.this_week, Start.next_week)
    for (asked, edited, start, reason) in [
      (old_question, renamed, now, held),
      (old_question, to_cy, now, gone),
      (old_question, to_bo, now, untold),
      (old_question, to_cy, later, ended),
      (old_question, setup, now, ended),
      (slipped, setup, later, given),
      (slipped, to_cy, later, taken),
      (question, to_cy, later, gone),
    ] {
      saving = Server.chores.update(h.chore_id, asked, Edit.of(setup, edited), start: start)
      expect h.mom.send(saving) fails e and e.message == reason
    }
  })
}
