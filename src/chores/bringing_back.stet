// Bringing a retired chore back.
part of chores

export mutation bring_back(edit db: State, edit tx: Tx, id: Text) {
  claim succeeds == can_come_back(old db, old tx.user_id, id)
  claim if succeeds and access.actor(old db, old tx) returns viewer {
    is_brought_back(old db, db, viewer, id)
  }

  claim if succeeds { unclaimed.costs_only(old db, db, old tx.now, []) }
  claim if succeeds { keeps_turn_rules(old db, db, old tx.now) }
  claim if succeeds { keeps_return_rule(old db, db, old tx.now) }

  parent = access.parent(db, tx)
  saved = parent.chore(db, id)
  parent.check_is_child(db, saved.last_turn().child)
  save(edit db, parent, id, without_leavers(db, parent, id, saved).brought_back(parent.this_week))
  proof returning_keeps_rules(old db, db, tx.now, parent, id)
}

// Gives the chore's owner each free week, from this one on, that's with someone who has moved out.
fn without_leavers(db: State, viewer: Viewer, id: Str, saved: Chore) -> Chore {
  claim result.has_all_but_turns_of(saved)
  claim has_taken_over(db, viewer, id, saved, result, saved.last_turn().from)

  free = free_weeks.before_last_turn(db, viewer, id, saved)
  var changed = copy saved
  for done, week in free {
    invariant changed.has_all_but_turns_of(saved)
    invariant has_taken_over(
      db,
      viewer,
      id,
      saved,
      changed,
      free.get(done) else saved.last_turn().from,
    )

    if saved.owner_in(week) is some(child) and not viewer.lives_with(db, child) {
      changed.cover(Turn { child: saved.last_turn().child, from: week })
    }
  }

  changed
}
