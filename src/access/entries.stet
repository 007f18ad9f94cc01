// The ways in which a Viewer lists its family's entries. No permission is decided here. This is a
// part of access.stet, and not a module of its own, so that the Viewer's reader can stay private.
part of access

import server/private_rows { Private }
import ../entry { DealWeek, Entry }
import ../state { EntryKey }

pub fn Viewer.key_of(self, slot: Slot) -> EntryKey { (@family_id(), slot.week, slot.chore_id) }

// The row that saves this claim for the viewer's family.
pub fn Viewer.row_for(self, handed_in: Claim) -> Private<Entry> {
  claim result.owner == @family_id()
  claim identical(result.read(private_rows.read_as(result.owner)), some(Entry.claimed(handed_in)))

  Private(@family_id(), Entry.claimed(handed_in))
}

pub fn Viewer.entry(self, db: State, slot: Slot) -> Entry? {
  // The standings and their claims both call this, so only this would notice a row that it hid
  // or changed. Time is up for a claim, or its challenge, from the second week after it was made.
  spec saved = db.entries.row((@reader.owner, slot.week, slot.chore_id))?.read(@reader)
  claim if saved is some(:claimed(it))
      and it.stage is :challenged(challenge)
      and @this_week >= (challenge.made_in else slot.week) + 2 {
    identical(result, some(Entry.claimed(Claim { ..it, stage: :lapsed(challenge) })))
  } else if saved is some(:claimed(it))
      and it.stage is :open
      and @this_week >= (it.made_in else (slot.week + 1)) + 2 {
    identical(result, some(Entry.claimed(Claim { ..it, stage: :stood })))
  } else {
    identical(result, saved)
  }

  db.entries.get(@key_of(slot))?.read(@reader)?.as_of(slot.week, @this_week)
}

// The family's entries for those weeks, including both, in order of week.
pub fn Viewer.entries(self, db: State, first: Week, last: Week) -> Map<Slot, Entry> {
  claim every slot: Slot {
    identical(result.get(slot), if first <= slot.week <= last { @entry(db, slot) } else { none })
  }

  var found = Map<Slot, Entry>()
  keys = state.keys_between(db.entries, @family_id(), first, last: last)
  for done, (_, week, chore_id) in keys {
    invariant every it: Slot {
      identical(found.get(it), if keys[..done].has(@key_of(it)) { @entry(db, it) } else { none })
    }

    slot = Slot { chore_id, week }
    if @entry(db, slot) is some(saved) { found[slot] = saved }
  }

  found
}

// The weeks in which a chore has a claim or a deal, from `first` on.
pub fn Viewer.taken_weeks(self, db: State, chore_id: Str, first: Week) -> List<Week> {
  claim every week: Week {
    result.has(week)
      == (week >= first and db.entries.row((@family_id(), week, chore_id)) is not none)
  }

  keys = state.keys_between(db.entries, @family_id(), first)
  keys.filter(key => key.2 == chore_id).map(key => key.1)
}

// The weeks of the family's deals, from this one on.
pub fn Viewer.booked_weeks(self, db: State) -> Map<Slot, DealWeek> {
  claim every slot: Slot {
    if slot.week >= @this_week and @entry(db, slot) is some(:deal(booked)) {
      result.get(slot) == booked
    }
  }

  var found = Map<Slot, DealWeek>()
  for slot, saved in @entries(db, @this_week, Int.max_value()) {
    if saved is :deal(booked) { found[slot] = booked }
  }

  found
}

// The family's claims that are waiting for an answer or for their owner's choice, oldest first.
pub fn Viewer.unsettled(self, db: State) -> Map<Slot, Claim> {
  claim every slot: Slot {
    if @entry(db, slot) is some(:claimed(handed_in)) and handed_in.stage is :open | :challenged(_) {
      result.get(slot) == handed_in
    }
  }

  var found = Map<Slot, Claim>()
  keys = state.unsettled_keys(db.entries, @family_id())
  for done, (_, week, chore_id) in keys {
    invariant every it: Slot {
      if keys[..done].has(@key_of(it))
          and @entry(db, it) is some(:claimed(saved))
          and saved.stage is :open | :challenged(_) {
        found.get(it) == saved
      }
    }

    slot = Slot { chore_id, week }
    if @entry(db, slot) is some(:claimed(handed_in)) and handed_in.stage is :open | :challenged(_) {
      found[slot] = handed_in
    }
  }

  found
}

// The children who have a claim for this chore whose challenge is waiting for their choice.
pub fn Viewer.choosers(self, db: State, chore_id: Str) -> List<Text> {
  claim every week: Week {
    if @entry(db, Slot { chore_id, week }) is some(:claimed(it)) and it.stage is :challenged(_) {
      result.has(it.child)
    }
  }

  var found = List<Text>()
  for week in state.challenged_weeks(db.entries, @family_id(), chore_id) {
    if @entry(db, Slot { chore_id, week }) is some(:claimed(it)) and it.stage is :challenged(_) {
      found.push(it.child)
    }
  }

  found
}

// While this is true, the viewer can't hand in another claim for the chore.
pub fn Viewer.has_to_choose(self, db: State, chore_id: Str) -> Bool {
  @choosers(db, chore_id).has(@id)
}

// The slot's entry, if it's a claim that isn't settled or a week of a deal that isn't over.
pub spec fn Viewer.unfinished(self, db: State, slot: Slot) -> Entry? {
  saved = @entry(db, slot) else return none
  match saved {
    :claimed(handed_in) if handed_in.stage is :open | :challenged(_) => saved
    :deal(_) if slot.week >= @this_week => saved
    else => none
  }
}
