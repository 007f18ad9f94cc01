// Why retiring a chore keeps the rule about that. None of this is compiled.
part of chores

spec fn is_played_out(db: State, viewer: Viewer, id: Text) -> Bool {
  every slot: Slot { slot.chore_id != id or viewer.unfinished(db, slot) is none }
}

spec fn keeps_retiring_rule(before: State, after: State, time: Moment) -> Bool {
  every key: state.ChoreKey {
    if has_changed(before, after, key)
        and rules.may_retire(before, after, time, key) returns is_kept {
      is_kept
    }
  }
}

proof fn retiring_keeps_rule(before: State, after: State, time: Moment, parent: Viewer, id: Text) {
  require parent.is_from(before, parent.id, time) and is_played_out(before, parent, id)
  require after.chores.differs_only_at(before.chores, (parent.family_id(), id))
  require identical(after.entries, before.entries)
  claim keeps_retiring_rule(before, after, time)

  // The prover needs `is_played_out` said again by key, since the rule goes by keys and not slots.
  prove every key: state.EntryKey {
    key.2 != id or parent.unfinished(before, Slot { chore_id: key.2, week: key.1 }) is none
  }
}
