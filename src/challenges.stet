// Challenging a claim, and taking the lower figure. deals.stet has the owner's other choice.
import calls { Seen }
import server/backend { Tx }
import ./access { Viewer }
import ./chore { Description, Minutes }
import ./claims { Terms }
import ./entry { Challenge, Claim, Slot }
import ./proofs/rows { saved_chore, saved_claim }
import ./state { State }

// `seen` is the claim and `described` is the work, as the form gave them. There's no mutation that
// takes a challenge back.
export mutation make(
  edit db: State,
  edit tx: Tx,
  seen: Seen<Terms>,
  described: Seen<Description>,
  minutes: Minutes,
) {
  // The rules hold a challenger to what's saved, so that has to be what they typed and were shown.
  claim if succeeds {
    saved_claim(db, old tx.user_id, seen.value.slot)?.stage is some(:challenged(saved))
      and saved.minutes == minutes
      and saved.weeks == seen.value.deal_length
  }

  claim if succeeds {
    db.people.row(old tx.user_id)?.owner is some(family)
      and saved_chore(db, family, seen.value.slot.chore_id) is some(it)
      and it.details.title == described.value.title
      and it.details.note == described.value.note
  }

  (sibling, slot) = (access.actor(db, tx), copy seen.value.slot)
  handed_in = claims.open_claim(db, sibling, seen, :answer)
  details = sibling.chore(db, slot.chore_id).details
  described.check_unchanged(details.description())
  if minutes >= handed_in.minutes {
    fail calls.invalid("Name a figure below {handed_in.minutes}.", field: "minutes")
  }

  weeks = details.deal_length
  challenge = Challenge { by: sibling.id, minutes, weeks, made_in: sibling.this_week }
  claims.save(edit db, sibling, slot, Claim { ..handed_in, stage: :challenged(challenge) })
}

// A challenge never changes, so there's nothing here that the owner could have seen differently.
export mutation take_lower(edit db: State, edit tx: Tx, slot: Slot) {
  owner = access.actor(db, tx)
  (handed_in, challenge) = challenged_claim(db, owner, slot)
  claims.save(edit db, owner, slot, Claim { ..handed_in, stage: :lowered(challenge) })
}

pub fn challenged_claim(db: State, owner: Viewer, slot: Slot) -> (Claim, Challenge) {
  handed_in = owner.claim_to(:decide, db, slot)
  match handed_in.stage {
    :challenged(challenge) => (handed_in, challenge)
    :open | :accepted(_) | :stood => fail calls.invalid("Nobody has challenged this claim.")
    :lowered(_) => fail calls.invalid("You've already taken the lower figure.")
    :passed(_, _) => fail calls.invalid("You've already passed the chore on.")
    :lapsed(_) => fail calls.invalid("Time ran out, so the lower figure stands.")
  }
}
