// Passing a chore to its challenger.
part proofs/deals

import calls { Seen }
import server/backend { Tx }
import server/private_rows { Private }
import ../share/weeks { Week }
import ./access { Viewer }
import ./challenges
import ./chore { Turn }
import ./chores
import ./claims
import ./entry { Challenge, Claim, DealWeek, Entry, Slot }
import ./free_weeks
import ./rules
import ./state { Entries, EntryKey, State }

// The deal that an owner would make by passing the chore on. Its first week moves as time passes
// and weeks are claimed, so the page sends this back, and nothing is saved if that has happened.
// It's also refused once `this_week` is over, since "next week" would then mean another week.
pub data Offer { slot: Slot, minutes: Int, weeks: Int, first_week: Week, this_week: Week }

pub fn Offer.of(db: State, viewer: Viewer, slot: Slot, owner: Str, challenge: Challenge) -> Offer {
  // If the chore has changed hands since the claim, a sibling may be partway through this week.
  still_has_it = viewer.chore(db, slot.chore_id).owner_in(viewer.this_week) == owner
  after = if still_has_it { slot.week } else { max(slot.week, viewer.this_week) }
  first_week = free_weeks.next_opening(db, viewer, slot.chore_id, challenge.weeks, after: after)
  Offer {
    slot,
    minutes: challenge.minutes,
    weeks: challenge.weeks,
    first_week,
    this_week: viewer.this_week,
  }
}

// Every week of the deal is saved now, so nothing that happens later can change what it pays.
export mutation pass_on(edit db: State, edit tx: Tx, seen: Seen<Offer>) {
  claim if succeeds { is_as_offered(db, old tx.user_id, old tx.now, seen.value) }

  // This changes many rows, so the rules about deals are proved of it a piece at a time. The proofs
  // for the whole server then only have to quote this, and stay small as rules are added.
  claim if succeeds { keeps_deal_rules(old db, db, old tx.user_id, old tx.now) }
  claim if succeeds { chores.keeps_turn_rules(old db, db, old tx.now) }

  (owner, slot) = (access.actor(db, tx), copy seen.value.slot)
  (handed_in, challenge) = challenges.challenged_claim(db, owner, slot)
  offer = Offer.of(db, owner, slot, owner.id, challenge)
  if seen.value.this_week != offer.this_week {
    fail calls.invalid("A new week has begun, so nothing was saved. Choose again.")
  }

  seen.check_unchanged(offer)

  strike(edit db, owner, slot, handed_in, challenge, offer.first_week)
  proof striking_keeps_rules(
    old db,
    db,
    tx.now,
    owner.key_of(slot),
    handed_in,
    challenge,
    offer.first_week,
  )
}

fn strike(
  edit db: State,
  owner: Viewer,
  slot: Slot,
  handed_in: Claim,
  challenge: Challenge,
  from: Week,
) {
  proved require from > slot.week
  claim if succeeds {
    is_struck(old db, db, owner.key_of(slot), handed_in, challenge, from)
  }

  chores.give(edit db, owner, slot.chore_id, Turn { child: challenge.by, from })
  book(edit db.entries, owner.family_id(), slot, challenge, from)
  claims.save(edit db, owner, slot, Claim { ..handed_in, stage: :passed(challenge, from) })
}

fn book(edit entries: Entries, family: Str, slot: Slot, challenge: Challenge, from: Week) {
  claim every key: EntryKey {
    is_booked_or_kept(old entries, entries, family, slot, challenge, from, challenge.weeks, key)
  }

  for index in 0..challenge.weeks {
    invariant every key: EntryKey {
      is_booked_or_kept(old entries, entries, family, slot, challenge, from, index, key)
    }

    booked = DealWeek { challenge, claim_week: slot.week, number: index + 1 }
    entries.insert((family, from + index, slot.chore_id), Private(family, Entry.deal(booked)))
  }
}
