// Retiring a chore.
part of chores

// This is empty if the chore can't be retired yet, since nothing would be lost.
export query cost_of_retiring(user: User, db: State, now: Now, id: Text) -> List<Loss> {
  parent = access.viewer(db, user, now)
  parent.check_is_parent()
  if bar_to_retiring(db, parent, id) is not none { return [] }
  unclaimed.as_losses(db, parent, unclaimed.of_chore(db, parent, id))
}

// A retired chore can't be claimed, and stays in the history. Everything about it has to be played
// out first, or a challenger could be paid for a chore that nobody needs done. `told` has the weeks
// that the question listed, from `cost_of_retiring`.
export mutation retire(edit db: State, edit tx: Tx, id: Text, told: List<Unclaimed> = []) {
  claim if succeeds { unclaimed.costs_only(old db, db, old tx.now, told) }
  claim if succeeds { keeps_turn_rules(old db, db, old tx.now) }
  claim if succeeds { keeps_retiring_rule(old db, db, old tx.now) }

  parent = access.parent(db, tx)
  saved = parent.chore(db, id)
  if bar_to_retiring(db, parent, id) is some(reason) {
    fail calls.invalid("{saved.details.title} {reason}")
  }

  unclaimed.check_told(unclaimed.of_chore(db, parent, id), told)
  save(edit db, parent, id, saved.retired(parent.this_week))
  proof retiring_keeps_rule(old db, db, tx.now, parent, id)
  proof same_turns_keep_rules(old db, db, tx.now, parent.family_id(), id)
}

fn bar_to_retiring(db: State, parent: Viewer, id: Str) -> Str? {
  claim if result is none { is_played_out(db, parent, id) }

  if parent.unsettled(db).any((slot, _) => slot.chore_id == id) {
    return "has a claim that has to be settled first."
  }

  if parent.booked_weeks(db).any((slot, _) => slot.chore_id == id) {
    return "has a deal that has to run its course first."
  }

  none
}
