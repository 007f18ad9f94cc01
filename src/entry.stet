// What's saved about one chore in one week, and what that earns.
import ../share/weeks { Week }
import ./chore { DealLength, Minutes, Note }

// A chore in a week, which has at most one entry.
pub data Slot { chore_id: Text, week: Week }

// An offer to do the chore for `minutes` a week, for that many `weeks`.
pub data Challenge { by: Text, minutes: Minutes, weeks: DealLength }

pub type Stage =
  | open
  | accepted(by: Text)
  | challenged(Challenge)
  | lowered(Challenge)  // The owner took the challenger's figure.

pub data Claim { child: Text, minutes: Minutes, note: Note, stage: Stage = :open }

pub type Entry = | claimed(Claim)

// The child whom it pays.
pub fn Entry.child(self) -> Text {
  match self {
    :claimed(handed_in) => handed_in.child
  }
}

// The minutes that it pays, or none until it's settled.
pub fn Entry.earned(self) -> Int? {
  match self {
    :claimed(handed_in) => match handed_in.stage {
      :open | :challenged(_) => none
      :accepted(_) => handed_in.minutes
      :lowered(challenge) => challenge.minutes
    }
  }
}
