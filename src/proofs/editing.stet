// What an edit may cost, and why it keeps the rule about a chore's name and description. None of
// this is compiled.
part of chores

spec fn weeks_named_in(asked: HandoverQuestion?) -> [Unclaimed] {
  if asked is some(question) { [question.loss.week] } else { [] }
}

spec fn holds_no_challenger(db: State, viewer: Viewer, id: Text) -> Bool {
  every slot: Slot {
    if slot.chore_id == id and viewer.unfinished(db, slot) is some(saved) {
      saved is :claimed(it) and it.stage is :open
    }
  }
}

spec fn keeps_description_rule(before: State, after: State, time: Moment) -> Bool {
  every key: state.ChoreKey {
    if has_changed(before, after, key)
        and rules.keeps_description(before, after, time, key) returns is_kept {
      is_kept
    }
  }
}

proof fn editing_keeps_rule(before: State, after: State, time: Moment, parent: Viewer, id: Text) {
  require parent.is_from(before, parent.id, time)
  require after.chores.differs_only_at(before.chores, (parent.family_id(), id))
  require identical(after.entries, before.entries)
  require saved_chore(before, parent.family_id(), id) is some(earlier)
    and saved_chore(after, parent.family_id(), id) is some(later)
    and (later.details.description() == earlier.details.description()
      or holds_no_challenger(before, parent, id))
  claim keeps_description_rule(before, after, time)

  // The prover needs `holds_no_challenger` said again by key, since the rule goes by keys and not
  // slots.
  prove if holds_no_challenger(before, parent, id) {
    every key: state.EntryKey {
      if key.2 == id
          and parent.unfinished(before, Slot { chore_id: key.2, week: key.1 }) is some(saved) {
        saved is :claimed(it) and it.stage is :open
      }
    }
  }
}
