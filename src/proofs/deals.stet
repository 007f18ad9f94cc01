// Why passing a chore on keeps the rules about deals. None of this is compiled.
part of deals

import ./rows { saved_chore, saved_claim, saved_entry, saved_family }

// It's still the week in which the owner was shown the offer, and the deal is the one that it
// named.
spec fn is_as_offered(db: State, user: Str, time: Moment, offer: Offer) -> Bool {
  family = db.people.row(user)?.owner else return false
  saved_family(db, family)?.week_at(time) == offer.this_week
    and saved_claim(db, user, offer.slot)?.stage is some(:passed(challenge, from))
    and from == offer.first_week
    and challenge.minutes == offer.minutes
    and challenge.weeks == offer.weeks
}

// If `key` is one of the deal's first `count` weeks, it has been added. Otherwise it's unchanged.
spec fn is_booked_or_kept(
  before: Entries,
  after: Entries,
  family: Str,
  slot: Slot,
  challenge: Challenge,
  from: Week,
  count: Int,
  key: EntryKey,
) -> Bool {
  if key.0 == family and from <= key.1 < from + count and key.2 == slot.chore_id {
    before.row(key) is none
      and saved_entry(after, key) is some(:deal(booked))
      and booked.challenge == challenge
      and booked.claim_week == slot.week
      and booked.number == key.1 - from + 1
  } else {
    identical(after.row(key), before.row(key))
  }
}

// All that changes when the claim at `key` is passed on.
spec fn is_struck(
  before: State,
  after: State,
  key: EntryKey,
  handed_in: Claim,
  challenge: Challenge,
  from: Week,
) -> Bool {
  (family, claim_week, chore_id) = key
  slot = Slot { chore_id, week: claim_week }
  passed = Claim { ..handed_in, stage: :passed(challenge, from) }
  from > claim_week
    and identical(after.families, before.families)
    and identical(after.people, before.people)
    and chores.is_handed_over(before, after, family, chore_id, Turn { child: challenge.by, from })
    and chores.has_only_new_turns(before, after, family, chore_id)
    and saved_entry(after.entries, key) == some(Entry.claimed(passed))
    and every other: EntryKey {
      other == key
        or is_booked_or_kept(
          before.entries, after.entries, family, slot, challenge, from, challenge.weeks, other,
        )
    }
}

spec fn keeps_deal_rules(before: State, after: State, user: Str, time: Moment) -> Bool {
  (every key: EntryKey {
    if not identical(after.entries.row(key), before.entries.row(key)) {
      (if rules.books_every_week(before, after, time, key) returns is_kept { is_kept })
        and (if rules.begins_promptly(before, after, time, key) returns is_kept { is_kept })
        and (if rules.was_agreed(after, key) returns is_kept { is_kept })
        and (if before.entries.row(key) is none
            and rules.may_fill(before, user, time, key) returns is_kept {
              is_kept
            })
    }
  })
    and every key: state.ChoreKey {
      if chores.has_changed(before, after, key)
          and rules.is_moved_by_deal(before, after, key) returns is_kept {
        is_kept
      }
    }
}

spec fn earliest_start(db: State, key: EntryKey, owner: Str, this_week: Week) -> Int {
  still_has_it = saved_chore(db, key.0, key.2)?.owner_in(this_week) == owner
  max(key.1 + 1, if still_has_it { this_week } else { this_week + 1 })
}

proof fn striking_keeps_rules(
  before: State,
  after: State,
  time: Moment,
  key: EntryKey,
  handed_in: Claim,
  challenge: Challenge,
  from: Week,
) {
  require is_struck(before, after, key, handed_in, challenge, from)
  require before.entries.row(key) is not none
  require saved_family(before, key.0) is some(family)
    and free_weeks.is_first_opening(
      before,
      key.0,
      key.2,
      earliest_start(before, key, handed_in.child, family.week_at(time)),
      challenge.weeks,
      from,
    )
  claim keeps_deal_rules(before, after, handed_in.child, time)
    and chores.keeps_turn_rules(before, after, time)

  chores.handover_keeps_rules(before, after, time, key.0, key.2, Turn { child: challenge.by, from })

  // These repeat the claim for the rows that changed, since the prover needs them singly.
  prove if rules.books_every_week(before, after, time, key) returns is_kept { is_kept }
  prove if rules.begins_promptly(before, after, time, key) returns is_kept { is_kept }
  prove if rules.is_moved_by_deal(before, after, (key.0, key.2)) returns is_kept { is_kept }
}
