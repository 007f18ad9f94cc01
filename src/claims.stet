// Handing in a claim, withdrawing it and accepting it.
part proofs/claims

import calls { Seen }
import server/backend { Tx }
import ./access { Viewer }
import ./chore { Chore, Minutes, Note }
import ./claimable
import ./entry { Claim, Entry, Slot }
import ./state { State }

// What someone was looking at when they answered a claim. Their screen may be out of date, so the
// page sends this back, and nothing is saved if any of it has changed. Who else has accepted is
// left out, since that doesn't put an answer out of date.
pub data Terms { slot: Slot, child: Text, minutes: Int, note: Text, deal_length: Int }

pub fn Terms.of(slot: Slot, handed_in: Claim, chore: Chore) -> Terms {
  Claim { child, minutes, note, .. } = handed_in
  Terms { slot, child, minutes, note, deal_length: chore.details.deal_length }
}

export mutation hand_in(
  edit db: State,
  edit tx: Tx,
  slot: Slot,
  minutes: Minutes,
  note: Note = "",
) {
  claim if succeeds { saved_claim(db, old tx.user_id, slot)?.minutes == minutes }
  claim if succeeds { keeps_choosing_rule(old db, db, old tx.now) }

  child = access.actor(db, tx)
  chore = child.chore(db, slot.chore_id)
  if child.hand_in_refusal(db, chore, slot) is some(reason) { fail calls.forbidden(reason) }
  if child.has_to_choose(db, slot.chore_id) {
    fail calls.invalid("Choose first: take the lower figure, or pass the chore on.")
  }

  if minutes > chore.details.ceiling {
    fail calls.invalid(
      "This chore is worth {chore.details.ceiling} minutes at most.",
      field: "minutes",
    )
  }

  handed_in = Claim { child: child.id, minutes, note, made_in: child.this_week }
  db.entries.insert(child.key_of(slot), child.row_for(handed_in))
  proof claiming_keeps_rule(old db, db, tx.now, child, slot, handed_in)
}

// Whether a claim could be handed in again once it's withdrawn. `at_most` is the ceiling, if the
// claim is above it, and its owner `has_to_choose` first if another of theirs has been challenged.
pub type AfterWithdrawal = too_late | again(at_most: Int?, has_to_choose: Bool)

// Of all that `claimable.bar` tests, only time can stop it. The withdrawal frees its week, and
// until then that stays with its owner, they can't be moved out and the chore can't be retired.
pub fn AfterWithdrawal.of(
  db: State,
  viewer: Viewer,
  slot: Slot,
  handed_in: Claim,
  chore: Chore,
) -> AfterWithdrawal {
  if claimable.is_too_late(viewer, slot.week) { return :too_late }
  ceiling: Int = chore.details.ceiling
  at_most = if handed_in.minutes > ceiling { some(ceiling) } else { none }
  :again(at_most, viewer.choosers(db, slot.chore_id).has(handed_in.child))
}

// `told` is what the question said. A caller who leaves it out expects to lose nothing.
export mutation withdraw(
  edit db: State,
  edit tx: Tx,
  seen: Seen<Terms>,
  told: AfterWithdrawal = :again(none, false),
) {
  claim if succeeds and access.actor(old db, old tx) returns viewer {
    is_true_of(told, db, viewer, seen.value)
  }

  (caller, slot) = (access.actor(db, tx), copy seen.value.slot)
  handed_in = open_claim(db, caller, seen, :withdraw)
  chore = caller.chore(db, slot.chore_id)
  current = AfterWithdrawal.of(db, caller, slot, handed_in, chore)
  if current != told {
    fail calls.invalid("The claim was kept, since {what_changed(told, current, chore)}.")
  }

  db.entries.remove(caller.key_of(slot))
}

fn what_changed(told: AfterWithdrawal, current: AfterWithdrawal, chore: Chore) -> Text {
  match (told, current) {
    (_, :too_late) => "it's now too late to hand it in again"
    (:again(was, _), :again(at_most, _)) if at_most != was =>
      "the ceiling is now {chore.details.ceiling.with_noun("minute", "minutes")}"
    (_, :again(_, true)) => "a challenge now has to be settled before it can be handed in again"
    (_, :again(_, false)) => "it can now be handed in again straight away"
  }
}

// Returns whether that has settled the claim, which an out-of-date screen couldn't tell.
export mutation accept(edit db: State, edit tx: Tx, seen: Seen<Terms>) -> Bool {
  claim if succeeds { has_accepted(db, old tx.user_id, seen.value) }
  claim if succeeds {
    result == (saved_claim(db, old tx.user_id, seen.value.slot)?.stage is some(:accepted(_)))
  }

  sibling = access.actor(db, tx)
  handed_in = open_claim(db, sibling, seen, :answer)
  accepted = handed_in.with_acceptance(sibling.id, sibling.children_at_home(db))
  save(edit db, sibling, seen.value.slot, accepted)
  accepted.stage is :accepted(_)
}

// Accepts all of the claims that were `shown`, or else none, since a mutation that fails saves
// nothing.
export mutation accept_all(edit db: State, edit tx: Tx, shown: Seen<List<Terms>>) {
  claim if succeeds {
    every terms in shown.value { has_accepted(db, old tx.user_id, terms) }
  }

  // This changes many rows, so the proofs of the rules only see what it says here.
  claim if succeeds {
    only_accepts(old db, db, old tx.user_id, old tx.now, shown.value)
  }

  sibling = access.actor(db, tx)
  children = sibling.children_at_home(db)
  for done, terms in shown.value {
    invariant every earlier in shown.value[..done] { has_accepted(db, sibling.id, earlier) }
    invariant only_accepts(old db, db, sibling.id, tx.now, shown.value)

    spec before = db
    accept_listed(edit db, sibling, children, terms)
    proof accepts_one_more(old db, before, db, sibling, tx.now, terms, shown.value)
  }
}

fn accept_listed(edit db: State, sibling: Viewer, children: [Text], terms: Terms) {
  spec key = sibling.key_of(terms.slot)

  proved require sibling.lists_children(db, children)

  claim if succeeds {
    changes_only(old db, db, key) and claim_at(db, key)?.minutes == terms.minutes
  }

  claim every time: Moment {
    if succeeds and sibling.is_from(old db, sibling.id, time) {
      is_acceptance(old db, db, sibling.id, time, key)
    }
  }

  handed_in = listed_claim(db, sibling, terms)
  save(edit db, sibling, terms.slot, handed_in.with_acceptance(sibling.id, children))
}

// A claim that the sibling may accept. It's one of several, so a refusal has to say which.
fn listed_claim(db: State, sibling: Viewer, terms: Terms) -> Claim {
  open_claim(db, sibling, Seen.of(terms), :answer) catch refusal {
    title = sibling.chore(db, terms.slot.chore_id).details.title
    which = "{sibling.name_of(db, terms.child)}'s {terms.minutes} min for {title}"
    why = if refusal.code == "changed_elsewhere" {
      "That claim has changed since you were shown it."
    } else {
      refusal.message
    }

    fail calls.invalid("Nothing was accepted, because of {which}. {why}")
  }
}

// Returns the claim if the caller may do this to it, it's open to answers, and it's as they saw.
pub fn open_claim(
  db: State,
  caller: Viewer,
  seen: Seen<Terms>,
  action: access.ClaimAction,
) -> Claim {
  slot = seen.value.slot
  handed_in = caller.claim_to(action, db, slot)
  match handed_in.stage {
    :open => if action is :withdraw and handed_in.accepted_by.first() is some(by) {
      fail calls.invalid("Too late: {caller.name_of(db, by)} has accepted this claim.")
    }
    :stood => fail calls.invalid("Too late: time ran out, so this claim stands.")
    :accepted(_) => fail calls.invalid("Too late: this claim has been accepted, and is settled.")
    :challenged(challenge) | :lowered(challenge) | :passed(challenge, _) | :lapsed(challenge) => {
      name = caller.name_of(db, challenge.by)
      fail calls.invalid("Too late: {name} has challenged this claim, and that stands.")
    }
  }

  seen.check_unchanged(Terms.of(slot, handed_in, caller.chore(db, slot.chore_id)))
  handed_in
}

pub fn save(edit db: State, viewer: Viewer, slot: Slot, changed: Claim) {
  db.entries.put(viewer.key_of(slot), viewer.row_for(changed))
}
