// What's saved about one chore in one week, and what that earns.
import ../share/weeks { Week }
import ./chore { Minutes, Note }

// A chore in a week, which has at most one entry.
pub data Slot { chore_id: Text, week: Week }

pub type Stage = open | accepted(by: Text)

pub data Claim { child: Text, minutes: Minutes, note: Note, stage: Stage = :open }

pub type Entry = | claimed(Claim)

// The child whom it pays.
pub fn Entry.child(self) -> Text {
  match self {
    :claimed(handed_in) => handed_in.child
  }
}

// The minutes that it pays, or none until it's settled.
pub fn Entry.earned(self) -> Int? {
  match self {
    :claimed(handed_in) => match handed_in.stage {
      :open => none
      :accepted(_) => handed_in.minutes
    }
  }
}
