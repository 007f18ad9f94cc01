// Editing a chore.
import calls { Edit }
import server/scenarios
import ../chores { Setup }
import ../home
import ../main { play }

test "a form that's out of date doesn't undo another parent's change" with scenarios {
  play(() => {
    h = home.set_up()
    seen = copy h.mom.send(Server.chores.list()).chores[0].setup
    h.edit_chore(it => it.owner_id = h.bo.id)
    renaming =
      Server.chores.update(h.chore_id, none, Edit.of(seen, Setup { ..seen, title: "Pots" }))
    expect h.mom.send(renaming) fails e and e.code == "changed_elsewhere"
  })
}

test "a chore's name and description stay as they are until a challenger is free of it"
    with scenarios {
  play(() => {
    h = home.on_wednesday()
    home.challenge(h.bo, h.hand_in(h.ann, 120), 30)
    fixed = "so its name and what counts as done can't change yet."
    expect h.edit_chore(it => it = Setup { ..it, title: "Whole house", ceiling: 60 }) fails e
      and e.message == "Dishes has a challenge waiting, {fixed}"
    expect h.listed().setup.ceiling == 120
    h.edit_chore(it => it.ceiling = 60)
    h.edit_chore(it => it = Setup { ..it, kind: :car, deal_length: 1, owner_id: h.cy.id })
    h.pass_on(h.ann, 30, from: 1)

    home.skip_to("2027-03-28T23:59:00Z")
    in_deal = "Dishes has a deal that isn't over, {fixed}"
    expect h.edit_chore(it => it.title = "Whole house") fails e and e.message == in_deal
    expect h.edit_chore(it => it.note = "Every room") fails e and e.message == in_deal
    home.skip_to("2027-03-29T00:00:00Z")
    h.edit_chore(it => it = Setup { ..it, title: "Whole house", note: "Every room" })
  })
}
