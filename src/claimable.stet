// Whether a chore's week can still be claimed. The running code decides that only here, and
// rules.stet and `unclaimed.can_be_claimed` restate it on purpose.
//
// A ceiling or a waiting challenge isn't a bar, since it only limits a claim or puts it off.
import ../share/weeks { Week }
import ./access { Viewer }
import ./chore { Chore }
import ./entry { Slot }
import ./state { State }

fn oldest_week(viewer: Viewer) -> Week { viewer.this_week - 1 }

// Last week, and then this one.
pub fn weeks_in_reach(viewer: Viewer) -> [Week; 2] { [oldest_week(viewer), viewer.this_week] }

pub fn is_too_late(viewer: Viewer, week: Week) -> Bool { week < oldest_week(viewer) }

// A week is `idle` if the chore spent all of it retired, and `taken` if it has a claim or a deal.
pub type Bar = retired | out_of_reach | not_theirs | idle | taken

// What stops `child` from claiming for this slot, or none if nothing does. Several bars can apply
// at once, and the order here decides which reason a child is given.
pub fn bar(db: State, viewer: Viewer, saved: Chore, slot: Slot, child: Str) -> Bar? {
  if saved.is_retired { return :retired }
  if is_too_late(viewer, slot.week) or slot.week > viewer.this_week { return :out_of_reach }
  if saved.owner_in(slot.week) != child { return :not_theirs }
  if saved.idle_week == slot.week { return :idle }
  if db.entries.has(viewer.key_of(slot)) { return :taken }
  none
}
