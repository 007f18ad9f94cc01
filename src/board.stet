// The first screen: what the viewer can claim, and the claims that aren't settled.
import time
import server/backend { Now, User }
import ../share/weeks { Week }
import ./access { Viewer }
import ./chore { Description, Kind }
import ./claimable
import ./claims { AfterWithdrawal, Terms }
import ./deals { Offer }
import ./entry { Claim, Slot }
import ./lines { Line }
import ./people { Face }
import ./state { State }

// A chore that the viewer has yet to claim for.
pub data Due {
  key slot: Slot,
  title: Text,
  kind: Kind,
  note: Text,
  ceiling: Int,
  previous: Int?,       // what it earned the week before
  has_to_choose: Bool,  // They can't claim until they've settled a challenge.
}

pub data Contest { challenger: Face, offer: Offer, last_day: time.Date, may_decide: Bool }

pub data Pending {
  key slot: Slot,
  line: Line,
  terms: Terms,
  description: Description,
  last_day: time.Date?,  // to answer it, unless it's been challenged
  contest: Contest?,
  may_answer: Bool,
  if_withdrawn: AfterWithdrawal?,  // none unless the viewer may withdraw it
}

// The page works out who is still to answer from `children`, so that a large family's names aren't
// sent again with every claim.
pub data Board { this_week: Week, children: List<Face>, due: List<Due>, pending: List<Pending> }

export query current(user: User, db: State, now: Now) -> Board {
  viewer = access.viewer(db, user, now)
  Board {
    this_week: viewer.this_week,
    children: people.children(db, viewer),
    due: claimable.weeks_in_reach(viewer).flat_map(week => due_in(db, viewer, week)),
    pending: viewer.unsettled(db).map((slot, handed_in) => pending(db, viewer, slot, handed_in)),
  }
}

fn due_in(db: State, viewer: Viewer, week: Week) -> List<Due> {
  var due = List<Due>()
  for chore_id, saved in viewer.chores(db) {
    slot = Slot { chore_id, week }
    if viewer.hand_in_refusal(db, saved, slot) is not none { continue }
    chore.Details { title, kind, note, ceiling, .. } = saved.details
    previous = viewer.entry(db, Slot { chore_id, week: week - 1 })?.earned()
    has_to_choose = viewer.has_to_choose(db, chore_id)
    due.push(Due { slot, title, kind, note, ceiling, previous, has_to_choose })
  }

  due
}

fn pending(db: State, viewer: Viewer, slot: Slot, handed_in: Claim) -> Pending {
  is_open = handed_in.stage is :open
  saved = viewer.chore(db, slot.chore_id)
  may_withdraw = is_open
    and handed_in.accepted_by.is_empty()
    and viewer.claim_refusal(handed_in, :withdraw) is none
  Pending {
    slot,
    line: lines.of_entry(db, viewer, slot, :claimed(handed_in)),
    terms: Terms.of(slot, handed_in, saved),
    description: saved.details.description(),
    last_day: if is_open { weeks.sunday(handed_in.last_week(slot.week)) } else { none },
    contest: contest(db, viewer, slot, handed_in),
    may_answer: is_open and viewer.claim_refusal(handed_in, :answer) is none,
    if_withdrawn: if may_withdraw {
      AfterWithdrawal.of(db, viewer, slot, handed_in, saved)
    } else {
      none
    },
  }
}

fn contest(db: State, viewer: Viewer, slot: Slot, handed_in: Claim) -> Contest? {
  :challenged(challenge) = handed_in.stage else return none
  Contest {
    challenger: people.face(db, viewer, challenge.by),
    offer: Offer.of(db, viewer, slot, handed_in.child, challenge),
    last_day: weeks.sunday(challenge.last_week(slot.week)),
    may_decide: viewer.claim_refusal(handed_in, :decide) is none,
  }
}
