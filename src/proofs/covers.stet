// What a cover does, and when it's allowed. None of this is compiled.
part of covers

import ../free_weeks
import ../rules
import ./rows { is_at_home, saved_chore, saved_family }

// The child has that chore of the user's family in that week. Each other week is with whoever had
// it before, and nothing else has changed.
spec fn is_covered(before: State, after: State, user: Str, slot: Slot, child: Str) -> Bool {
  family = before.people.row(user)?.owner else return false
  earlier = saved_chore(before, family, slot.chore_id) else return false
  later = saved_chore(after, family, slot.chore_id) else return false
  identical(after, State { ..before, chores: after.chores })
    and after.chores.differs_only_at(before.chores, (family, slot.chore_id))
    and later.has_all_but_turns_of(earlier)
    and later.last_turn().child == earlier.last_turn().child
    and later.owner_in(slot.week) == child
    and every week: Week {
      week == slot.week or later.owner_in(week) == earlier.owner_in(week)
    }
}

// A parent asks, about a chore of their own family's that's in use. The week is this one or the
// next, is free, and is still with the child who they were told of. Another child at home is to
// cover it.
spec fn may_cover(db: State, user: Str, time: Moment, told: Unclaimed, child: Str) -> Bool {
  family = db.people.row(user)?.owner else return false
  home = saved_family(db, family) else return false
  saved = saved_chore(db, family, told.slot.chore_id) else return false
  is_at_home(db, family, user, :parent)
    and not saved.is_retired
    and home.week_at(time) <= told.slot.week <= home.week_at(time) + 1
    and free_weeks.are_free(db, family, told.slot.chore_id, told.slot.week, 1)
    and saved.owner_in(told.slot.week) == told.child
    and child != told.child
    and is_at_home(db, family, child, :child)
}
