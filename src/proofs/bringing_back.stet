// What bringing a chore back does, when it's allowed and why it keeps the rules. None of this is
// compiled.
part of chores

// A parent asks, about a chore of their own family's whose owner lives at home.
spec fn can_come_back(db: State, user: Str, id: Str) -> Bool {
  family = db.people.row(user)?.owner else return false
  saved = saved_chore(db, family, id) else return false
  is_at_home(db, family, user, :parent) and is_at_home(db, family, saved.last_turn().child, :child)
}

// The chore's owner has each free week, from this one until `end`, that was with someone who has
// moved out. No other week has changed hands.
spec fn has_taken_over(
  db: State,
  viewer: Viewer,
  id: Str,
  earlier: Chore,
  later: Chore,
  end: Int,
) -> Bool {
  owner = earlier.last_turn().child
  later.adds_turns_to(earlier, viewer.this_week)
    and later.last_turn().child == owner
    and every week: Week {
      is_stranded = viewer.this_week <= week < end
        and db.entries.row((viewer.family_id(), week, id)) is none
        and earlier.owner_in(week) is some(child)
        and saved_person(db, viewer.family_id(), child)?.has_left != false
      later.owner_in(week) == if is_stranded { some(owner) } else { earlier.owner_in(week) }
    }
}

// The chore is in use, and nothing else has changed. It was already its owner's from their turn on.
spec fn is_brought_back(before: State, after: State, viewer: Viewer, id: Str) -> Bool {
  earlier = saved_chore(before, viewer.family_id(), id) else return false
  later = saved_chore(after, viewer.family_id(), id) else return false
  identical(after, State { ..before, chores: after.chores })
    and after.chores.differs_only_at(before.chores, (viewer.family_id(), id))
    and not later.is_retired
    and later.details == earlier.details
    and has_taken_over(before, viewer, id, earlier, later, earlier.last_turn().from)
}

spec fn keeps_return_rule(before: State, after: State, time: Moment) -> Bool {
  every key: state.ChoreKey {
    if has_changed(before, after, key) {
      (if rules.may_bring_back(before, after, time, key) returns is_kept { is_kept })
        and (if rules.may_retire(before, after, time, key) returns is_kept { is_kept })
    }
  }
}

proof fn returning_keeps_rules(
  before: State,
  after: State,
  time: Moment,
  parent: Viewer,
  id: Text,
) {
  require parent.is_from(before, parent.id, time) and is_brought_back(before, after, parent, id)
  require saved_chore(before, parent.family_id(), id) is some(saved)
    and is_at_home(before, parent.family_id(), saved.last_turn().child, :child)
  claim keeps_return_rule(before, after, time) and keeps_turn_rules(before, after, time)
}
