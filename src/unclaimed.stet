// The weeks that children can still claim, which a parent's change may take from them.
import server/private_rows
import ../share/weeks { Week }
import ./entry { Slot }
import ./state { State }

// A chore in a week, and the child who has yet to claim for it.
pub data Unclaimed { slot: Slot, child: Text }

// A challenge that's waiting for the child's choice only puts their claim off, so it isn't counted.
spec fn can_be_claimed(db: State, family: Str, this_week: Week, week: Unclaimed) -> Bool {
  (slot, reader) = (week.slot, private_rows.read_as(family))
  this_week - 1 <= slot.week <= this_week
    and db.entries.row((family, slot.week, slot.chore_id)) is none
    and db.people.row(week.child)?.read(reader)?.has_left == false
    and db.chores.row((family, slot.chore_id))?.read(reader) is some(saved)
    and saved.owner_in(slot.week) == week.child
    and not saved.is_retired
    and saved.idle_week != slot.week
}

// Each week that a child could claim before the change, and can't after it, is among those `told`.
// `State.rules` can't see what a parent was told, so each of their mutations claims this itself.
pub spec fn costs_only(before: State, after: State, time: Moment, told: [Unclaimed]) -> Bool {
  every family: Text {
    if before.families.row(family)?.read(private_rows.read_as(family)) is some(home) {
      every week: Unclaimed {
        if can_be_claimed(before, family, home.week_at(time), week) {
          can_be_claimed(after, family, home.week_at(time), week) or told.has(week)
        }
      }
    }
  }
}
