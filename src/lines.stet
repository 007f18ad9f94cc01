// One chore in one week, as the screens show it.
import ./access { Viewer }
import ./chore { Kind }
import ./entry { Entry, Slot }
import ./people { Face }
import ./state { State }

// `by` is the name of the sibling who challenged, and `minutes` is their figure.
pub type Outcome =
  | unclaimed
  | open
  | accepted
  | stood
  | challenged(by: Text, minutes: Int)
  | lowered(by: Text)
  | lapsed(by: Text)
  | passed(by: Text, minutes: Int)
  | deal(number: Int, weeks: Int)

pub data Line {
  key slot: Slot,
  title: Text,
  kind: Kind,
  child: Face,
  outcome: Outcome = :unclaimed,
  accepted_by: List<Face> = [],
  claimed: Int? = none,
  earned: Int? = none,
  note: Text = "",
}

pub fn unclaimed(db: State, viewer: Viewer, slot: Slot, child: Str) -> Line {
  details = viewer.chore(db, slot.chore_id).details
  Line { slot, title: details.title, kind: details.kind, child: people.face(db, viewer, child) }
}

pub fn of_entry(db: State, viewer: Viewer, slot: Slot, saved: Entry) -> Line {
  var line = unclaimed(db, viewer, slot, saved.child())
  line.earned = saved.earned()
  match saved {
    :deal(booked) => line.outcome = :deal(booked.number, booked.challenge.weeks)
    :claimed(handed_in) => {
      line.claimed = handed_in.minutes
      line.note = handed_in.note
      line.outcome = outcome_of(db, viewer, handed_in.stage)
      line.accepted_by = handed_in.acceptors().map(id => people.face(db, viewer, id))
    }
  }

  line
}

fn outcome_of(db: State, viewer: Viewer, stage: entry.Stage) -> Outcome {
  match stage {
    :open => :open
    :accepted(_) => :accepted
    :stood => :stood
    :challenged(it) => :challenged(viewer.name_of(db, it.by), it.minutes)
    :lowered(it) => :lowered(viewer.name_of(db, it.by))
    :lapsed(it) => :lapsed(viewer.name_of(db, it.by))
    :passed(it, _) => :passed(viewer.name_of(db, it.by), it.minutes)
  }
}
