// Where each of the family's chores stands this week, and the deals that aren't over.
import server/backend { Now, User }
import ../share/weeks { Week }
import ./access { Viewer }
import ./entry { Slot }
import ./lines { Line }
import ./state { State }

// `line` is the first of the deal's weeks that isn't over, and `weeks_begun` includes this one.
pub data Deal { line: Line, minutes: Int, weeks: Int, weeks_begun: Int, first_week: Week }

pub data Lineup { chores: List<Line>, deals: List<Deal> }

export query current(user: User, db: State, now: Now) -> Lineup {
  viewer = access.viewer(db, user, now)
  Lineup { chores: this_week(db, viewer), deals: unfinished_deals(db, viewer) }
}

fn this_week(db: State, viewer: Viewer) -> List<Line> {
  var found = List<Line>()
  for chore_id, saved in viewer.chores(db) {
    slot = Slot { chore_id, week: viewer.this_week }
    if viewer.entry(db, slot) is some(recorded) {
      found.push(lines.of_entry(db, viewer, slot, recorded))
    } else if not saved.is_retired and saved.owner_in(slot.week) is some(owner) {
      found.push(lines.unclaimed(db, viewer, slot, owner))
    }
  }

  found.sort_by(line => line.child.name[..])
  found
}

fn unfinished_deals(db: State, viewer: Viewer) -> List<Deal> {
  var found = List<Deal>()
  for slot, booked in viewer.booked_weeks(db) {
    is_running = slot.week == viewer.this_week
    if not is_running and booked.number > 1 { continue }
    found.push(Deal {
      line: lines.of_entry(db, viewer, slot, :deal(booked)),
      minutes: booked.challenge.minutes,
      weeks: booked.challenge.weeks,
      weeks_begun: if is_running { booked.number } else { 0 },
      first_week: slot.week - booked.number + 1,
    })
  }

  found
}
