// Why moving someone out keeps the rule about that. None of this is compiled.
part of leaving

import ../chore
import ../entry { Slot }
import ../rules
import ./rows { saved_chore }

spec fn is_out_of_play(db: State, viewer: Viewer, id: Str) -> Bool {
  every slot: Slot {
    match viewer.unfinished(db, slot) {
      some(:claimed(handed_in)) => handed_in.child != id
        and not (handed_in.stage is :challenged(challenge) and challenge.by == id)
      some(:deal(booked)) => booked.challenge.by != id
      none => true
    }
  }
}

spec fn has_no_chores(db: State, viewer: Viewer, id: Str) -> Bool {
  every chore_id: Text {
    if db.chores.row((viewer.family_id(), chore_id)) is not none {
      saved_chore(db, viewer.family_id(), chore_id) is some(saved)
        and is_rid_of(db, viewer, chore_id, saved, id)
    }
  }
}

spec fn is_rid_of(db: State, viewer: Viewer, chore_id: Str, saved: chore.Chore, id: Str) -> Bool {
  saved.is_retired
    or (saved.last_turn().child != id and every week in viewer.this_week..saved.last_turn().from {
      db.entries.row((viewer.family_id(), week, chore_id)) is not none or saved.owner_in(week) != id
    })
}

spec fn keeps_leaving_rule(before: State, after: State, time: Moment) -> Bool {
  every id: Text {
    if not identical(after.people.row(id), before.people.row(id))
        and rules.may_move_out(before, after, time, id) returns is_kept {
      is_kept
    }
  }
}

proof fn leaving_keeps_rule(before: State, after: State, time: Moment, parent: Viewer, id: Text) {
  require parent.is_from(before, parent.id, time)
  require is_out_of_play(before, parent, id) and has_no_chores(before, parent, id)
  require identical(after, State { ..before, people: after.people })
  require after.people.differs_only_at(before.people, id)
    and after.people.row(id)?.owner == parent.family_id()
  claim keeps_leaving_rule(before, after, time)

  // The prover needs `is_out_of_play` said again by key, since the rule goes by keys and not slots.
  prove every key: state.EntryKey {
    if parent.unfinished(before, Slot { chore_id: key.2, week: key.1 }) is some(saved) {
      not rules.is_party_to(saved, id)
    }
  }
}
