// What's saved about one chore in one week, and what that earns.
import ../share/weeks { Week }
import ./chore { DealLength, Minutes, Note }

// A chore in a week, which has at most one entry.
pub data Slot { chore_id: Text, week: Week }

// An offer to do the chore for `minutes` a week, for that many `weeks`.
pub data Challenge {
  by: Text,
  minutes: Minutes,
  weeks: DealLength,
  made_in: Week? = none,  // Older rows don't say, and count as made in their claim's week.
}

// The owner has until the end of this week to choose.
pub fn Challenge.last_week(self, claim_week: Week) -> Week { (@made_in else claim_week) + 1 }

pub type Stage =
  | open
  | accepted(by: Text)  // `by` was the last sibling to accept it.
  | challenged(Challenge)
  | lowered(Challenge)                        // The owner took the challenger's figure.
  | passed(challenge: Challenge, from: Week)  // The challenger took over, from that week.
  | lapsed(Challenge)                         // Time ran out. This is never saved: see `as_of`.
  | stood                                     // Time ran out with no challenge. Nor is this saved.

pub data Claim {
  child: Text,
  minutes: Minutes,
  note: Note,
  stage: Stage = :open,
  made_in: Week? = none,  // Older rows don't say, and count as made in the week after their own.
  accepted_by: List<Text> = [],
}

// Everyone who has accepted it, in order. In an older row, only the stage says who did.
pub fn Claim.acceptors(self) -> List<Text> {
  if @stage is :accepted(by) and @accepted_by.is_empty() { return [by] }
  @accepted_by
}

// The claim once `sibling` has accepted it, when these `children` live at home.
pub fn Claim.with_acceptance(self, sibling: Str, children: [Text]) -> Claim {
  accepted_by = @accepted_by + [Text(sibling)]
  done = Set.of(accepted_by)
  is_settled = children.all(child => child == @child or done.has(child))
  Claim { ..self, accepted_by, stage: if is_settled { :accepted(sibling) } else { :open } }
}

// The siblings have until the end of this week to answer.
pub fn Claim.last_week(self, claim_week: Week) -> Week { (@made_in else (claim_week + 1)) + 1 }

// One of the weeks that a challenger is held to, which are numbered from 1. It comes from the claim
// for the same chore in `claim_week`.
pub data DealWeek { challenge: Challenge, claim_week: Week, number: Int }

pub type Entry = claimed(Claim) | deal(DealWeek)

// The entry for `week`, as it stands in `this_week`. A Viewer reads every entry through this, so a
// claim is settled the moment that its time runs out, with no job to wait for.
pub fn Entry.as_of(take self, week: Week, this_week: Week) -> Entry {
  if self is :claimed(it) and it.stage is :open and this_week > it.last_week(week) {
    return :claimed(Claim { ..it, stage: :stood })
  }

  if self is :claimed(it)
      and it.stage is :challenged(challenge)
      and this_week > challenge.last_week(week) {
    return :claimed(Claim { ..it, stage: :lapsed(challenge) })
  }

  self
}

// Silence can't cost a child their minutes. With no challenge, they have their whole figure in
// every week from the second after they handed it in.
pub proof fn silence_pays(handed_in: Claim, week: Week, this_week: Week) {
  require handed_in.stage is :open | :accepted(_)
  require if handed_in.made_in is some(made_in) {
    this_week >= made_in + 2
  } else {
    this_week >= week + 3
  }

  claim Entry.claimed(handed_in).as_of(week, this_week).earned() == handed_in.minutes
}

// Nor does the clock ever take back or change minutes that have been earned.
pub proof fn earnings_last(saved: Entry, week: Week, this_week: Week, later: Week) {
  require later >= this_week
  claim if saved.as_of(week, this_week).earned() is some(minutes) {
    saved.as_of(week, later).earned() == minutes
  }
}

// The child whom it pays.
pub fn Entry.child(self) -> Text {
  // The standings and their claims both call this, so only these would notice a mistake in it.
  claim if self is :claimed(it) { result == it.child }
  claim if self is :deal(booked) { result == booked.challenge.by }

  match self {
    :claimed(handed_in) => handed_in.child
    :deal(booked) => booked.challenge.by
  }
}

// The minutes that it pays, or none until it's settled.
pub fn Entry.earned(self) -> Int? {
  claim if self is :deal(booked) { result == booked.challenge.minutes }

  // Nobody earns anything while their claim is open to answers, or a challenge is waiting.
  claim (result is none) == (self is :claimed(it) and it.stage is :open | :challenged(_))

  // An owner only gets a figure other than their claim by taking it, or by letting time run out.
  claim if self is :claimed(it) and result is some(minutes) {
    minutes
      == if it.stage is :lowered(challenge) | :lapsed(challenge) {
        challenge.minutes
      } else {
        it.minutes
      }
  }

  match self {
    :deal(booked) => booked.challenge.minutes
    :claimed(handed_in) => match handed_in.stage {
      :open | :challenged(_) => none
      :accepted(_) | :stood | :passed(_, _) => handed_in.minutes
      :lowered(challenge) | :lapsed(challenge) => challenge.minutes
    }
  }
}
