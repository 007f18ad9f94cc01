// Why handing a chore over keeps the rules about its turns. None of this is compiled.
part of chores

import ../rules
import ./rows { is_at_home, saved_chore, saved_family, saved_person }

pub spec fn are_free(db: State, family: Str, id: Str, first: Int, length: Int) -> Bool {
  every week: Week {
    if first <= week < first + length { db.entries.row((family, week, id)) is none }
  }
}

// The chore has `length` free weeks from `first`, and not from any sooner week since `earliest`.
pub spec fn is_first_opening(
  db: State,
  family: Str,
  id: Str,
  earliest: Int,
  length: Int,
  first: Int,
) -> Bool {
  first >= earliest
    and are_free(db, family, id, first, length)
    and every sooner in earliest..first { not are_free(db, family, id, sooner, length) }
}

// The turn's child has the chore from its first week, and in each later one that was free. No other
// week has changed hands, and no other chore has changed.
pub spec fn is_handed_over(before: State, after: State, family: Str, id: Str, turn: Turn) -> Bool {
  earlier = saved_chore(before, family, id) else return false
  later = saved_chore(after, family, id) else return false
  after.chores.differs_only_at(before.chores, (family, id))
    and is_at_home(before, family, turn.child, :child)
    and later.is_retired == earlier.is_retired
    and later.turns.get(earlier.turns.size) == turn
    and later.last_turn().child == turn.child
    and later.adds_turns_to(earlier, turn.from)
    and every week: Week {
      is_free = before.entries.row((family, week, id)) is none
      is_theirs = week == turn.from or (week > turn.from and is_free)
      later.owner_in(week) == if is_theirs { some(turn.child) } else { earlier.owner_in(week) }
    }
}

pub spec fn has_only_new_turns(before: State, after: State, family: Str, id: Str) -> Bool {
  saved_chore(before, family, id) is some(earlier)
    and saved_chore(after, family, id) is some(later)
    and later.has_all_but_turns_of(earlier)
}

pub spec fn has_changed(before: State, after: State, key: state.ChoreKey) -> Bool {
  not identical(after.chores.row(key), before.chores.row(key))
}

pub spec fn keeps_turn_rules(before: State, after: State, time: Moment) -> Bool {
  every key: state.ChoreKey {
    if has_changed(before, after, key) {
      (if rules.goes_to_children(before, after, time, key) returns is_kept { is_kept })
        and (if rules.keeps_past(before, after, time, key) returns is_kept { is_kept })
        and (if rules.keeps_taken_weeks(before, after, time, key) returns is_kept { is_kept })
    }
  }
}

pub proof fn handover_keeps_rules(
  before: State,
  after: State,
  time: Moment,
  family: Text,
  id: Text,
  turn: Turn,
) {
  require is_handed_over(before, after, family, id, turn)
  require before.entries.row((family, turn.from, id)) is none
  require saved_family(before, family) is some(home) and turn.from >= home.week_at(time)
  claim keeps_turn_rules(before, after, time)

  prove if rules.goes_to_children(before, after, time, (family, id)) returns is_kept { is_kept }
  prove if rules.keeps_past(before, after, time, (family, id)) returns is_kept { is_kept }
  prove if rules.keeps_taken_weeks(before, after, time, (family, id)) returns is_kept { is_kept }
}

proof fn same_turns_keep_rules(before: State, after: State, time: Moment, family: Text, id: Text) {
  require after.chores.differs_only_at(before.chores, (family, id))
  require before.families.row(family) is not none
  require saved_chore(before, family, id) is some(earlier)
    and saved_chore(after, family, id) is some(later)
    and identical(later.turns, earlier.turns)
  claim keeps_turn_rules(before, after, time)
}

spec fn holds_no_challenger(db: State, viewer: Viewer, id: Text) -> Bool {
  every slot: Slot {
    if slot.chore_id == id and viewer.unfinished(db, slot) is some(saved) {
      saved is :claimed(it) and it.stage is :open
    }
  }
}

spec fn keeps_description_rule(before: State, after: State, time: Moment) -> Bool {
  every key: state.ChoreKey {
    if has_changed(before, after, key)
        and rules.keeps_description(before, after, time, key) returns is_kept {
      is_kept
    }
  }
}

proof fn editing_keeps_rule(before: State, after: State, time: Moment, parent: Viewer, id: Text) {
  require parent.is_from(before, parent.id, time)
  require after.chores.differs_only_at(before.chores, (parent.family_id(), id))
  require identical(after.entries, before.entries)
  require saved_chore(before, parent.family_id(), id) is some(earlier)
    and saved_chore(after, parent.family_id(), id) is some(later)
    and (later.details.description() == earlier.details.description()
      or holds_no_challenger(before, parent, id))
  claim keeps_description_rule(before, after, time)

  prove if holds_no_challenger(before, parent, id) {
    every key: state.EntryKey {
      if key.2 == id
          and parent.unfinished(before, Slot { chore_id: key.2, week: key.1 }) is some(saved) {
        saved is :claimed(it) and it.stage is :open
      }
    }
  }
}

spec fn is_played_out(db: State, viewer: Viewer, id: Text) -> Bool {
  every slot: Slot { slot.chore_id != id or viewer.unfinished(db, slot) is none }
}

spec fn keeps_retiring_rule(before: State, after: State, time: Moment) -> Bool {
  every key: state.ChoreKey {
    if has_changed(before, after, key)
        and rules.may_retire(before, after, time, key) returns is_kept {
      is_kept
    }
  }
}

proof fn retiring_keeps_rule(before: State, after: State, time: Moment, parent: Viewer, id: Text) {
  require parent.is_from(before, parent.id, time) and is_played_out(before, parent, id)
  require after.chores.differs_only_at(before.chores, (parent.family_id(), id))
  require identical(after.entries, before.entries)
  claim keeps_retiring_rule(before, after, time)

  prove every key: state.EntryKey {
    key.2 != id or parent.unfinished(before, Slot { chore_id: key.2, week: key.1 }) is none
  }
}

// Everyone who has the chore in a free week, from this one on, is among `children`.
pub spec fn lists_owners(
  db: State,
  viewer: Viewer,
  id: Str,
  saved: Chore,
  children: [Text],
) -> Bool {
  children.has(saved.last_turn().child) and every week in viewer.this_week..saved.last_turn().from {
    if db.entries.row((viewer.family_id(), week, id)) is none
        and saved.owner_in(week) is some(child) {
      children.has(child)
    }
  }
}

// A parent asks, about a chore of their own family's whose owner lives at home.
spec fn can_come_back(db: State, user: Str, id: Str) -> Bool {
  family = db.people.row(user)?.owner else return false
  saved = saved_chore(db, family, id) else return false
  is_at_home(db, family, user, :parent) and is_at_home(db, family, saved.last_turn().child, :child)
}

// The chore's owner has each free week, from this one until `end`, that was with someone who has
// moved out. No other week has changed hands.
spec fn has_taken_over(
  db: State,
  viewer: Viewer,
  id: Str,
  earlier: Chore,
  later: Chore,
  end: Int,
) -> Bool {
  owner = earlier.last_turn().child
  later.adds_turns_to(earlier, viewer.this_week)
    and later.last_turn().child == owner
    and every week: Week {
      is_stranded = viewer.this_week <= week < end
        and db.entries.row((viewer.family_id(), week, id)) is none
        and earlier.owner_in(week) is some(child)
        and saved_person(db, viewer.family_id(), child)?.has_left != false
      later.owner_in(week) == if is_stranded { some(owner) } else { earlier.owner_in(week) }
    }
}

// The chore is in use, and nothing else has changed. It was already its owner's from their turn on.
spec fn is_brought_back(before: State, after: State, viewer: Viewer, id: Str) -> Bool {
  earlier = saved_chore(before, viewer.family_id(), id) else return false
  later = saved_chore(after, viewer.family_id(), id) else return false
  identical(after, State { ..before, chores: after.chores })
    and after.chores.differs_only_at(before.chores, (viewer.family_id(), id))
    and not later.is_retired
    and later.details == earlier.details
    and has_taken_over(before, viewer, id, earlier, later, earlier.last_turn().from)
}

spec fn keeps_return_rule(before: State, after: State, time: Moment) -> Bool {
  every key: state.ChoreKey {
    if has_changed(before, after, key) {
      (if rules.may_bring_back(before, after, time, key) returns is_kept { is_kept })
        and (if rules.may_retire(before, after, time, key) returns is_kept { is_kept })
    }
  }
}

proof fn returning_keeps_rules(
  before: State,
  after: State,
  time: Moment,
  parent: Viewer,
  id: Text,
) {
  require parent.is_from(before, parent.id, time) and is_brought_back(before, after, parent, id)
  require saved_chore(before, parent.family_id(), id) is some(saved)
    and is_at_home(before, parent.family_id(), saved.last_turn().child, :child)
  claim keeps_return_rule(before, after, time) and keeps_turn_rules(before, after, time)
}
