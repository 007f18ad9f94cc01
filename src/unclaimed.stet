// The weeks that children can still claim, which a parent's change may take from them.
import calls
import ../share/weeks { Week }
import ./access { Viewer }
import ./chore { Chore }
import ./claimable
import ./entry { Slot }
import ./proofs/rows { saved_chore, saved_family, saved_person }
import ./state { State }

// A chore in a week, and the child who has yet to claim for it.
pub data Unclaimed { slot: Slot, child: Text }

// What a parent is shown of a week that their change would take. The page sends `week` back.
pub data Loss { week: Unclaimed, name: Text, title: Text }

pub fn as_losses(db: State, viewer: Viewer, lost: [Unclaimed]) -> List<Loss> {
  lost.map(week => as_loss(db, viewer, week))
}

pub fn as_loss(db: State, viewer: Viewer, week: Unclaimed) -> Loss {
  Loss {
    week,
    name: viewer.name_of(db, week.child),
    title: viewer.chore(db, week.slot.chore_id).details.title,
  }
}

// A week may have turned, or a claim been withdrawn, since the parent was asked.
pub fn check_told(lost: [Unclaimed], told: [Unclaimed]) {
  claim succeeds == every week in lost { told.has(week) }

  known = Set.of(told)
  if not lost.all(week => known.has(week)) { fail not_told() }
}

pub fn not_told() -> calls.CallError {
  calls.invalid("That would cost a child a week that you haven't been shown. Try again.")
}

// Last week comes first.
pub fn of_chore(db: State, viewer: Viewer, chore_id: Str) -> List<Unclaimed> {
  claim every week: Unclaimed {
    if succeeds {
      result.has(week)
        == (week.slot.chore_id == chore_id
          and can_be_claimed(db, viewer.family_id(), viewer.this_week, week))
    }
  }

  saved = viewer.chore(db, chore_id)
  claimable.weeks_in_reach(viewer)
    .filter_map(week => of_slot(db, viewer, saved, Slot { chore_id, week }))
}

// This asks about whoever has the week. Unlike a caller, they may have moved out since.
pub fn of_slot(db: State, viewer: Viewer, saved: Chore, slot: Slot) -> Unclaimed? {
  child = try saved.owner_in(slot.week)
  if claimable.bar(db, viewer, saved, slot, child) is not none { return none }
  if viewer.relative(db, child).has_left { return none }
  Unclaimed { slot, child }
}

pub fn of_child(db: State, viewer: Viewer, child: Str) -> List<Unclaimed> {
  claim every week: Unclaimed {
    if succeeds
        and week.child == child
        and can_be_claimed(db, viewer.family_id(), viewer.this_week, week) {
      result.has(week)
    }
  }

  var found = List<Unclaimed>()
  chores = viewer.chores(db)
  for chore_id, _ in chores {
    invariant every week: Unclaimed {
      if can_be_claimed(db, viewer.family_id(), viewer.this_week, week) {
        _rest.has(week.slot.chore_id) or found.has(week)
      }
    }

    found.append(of_chore(db, viewer, chore_id))
  }

  found.filter(week => week.child == child)
}

// A challenge that's waiting for the child's choice only puts their claim off, so it isn't counted.
spec fn can_be_claimed(db: State, family: Str, this_week: Week, week: Unclaimed) -> Bool {
  slot = week.slot
  this_week - 1 <= slot.week <= this_week
    and db.entries.row((family, slot.week, slot.chore_id)) is none
    and saved_person(db, family, week.child)?.has_left == false
    and saved_chore(db, family, slot.chore_id) is some(saved)
    and saved.owner_in(slot.week) == week.child
    and not saved.is_retired
    and saved.idle_week != slot.week
}

// Each week that a child could claim before the change, and can't after it, is among those `told`.
// `State.rules` can't see what a parent was told, so each of their mutations claims this itself.
pub spec fn costs_only(before: State, after: State, time: Moment, told: [Unclaimed]) -> Bool {
  every family: Text {
    if saved_family(before, family) is some(home) {
      every week: Unclaimed {
        if can_be_claimed(before, family, home.week_at(time), week) {
          can_be_claimed(after, family, home.week_at(time), week) or told.has(week)
        }
      }
    }
  }
}
