// Why handing in a claim, and accepting several, keep the rules, and what a withdrawal promises.
// None of this is compiled.
part of claims

import ../../share/weeks { Week }
import ../rules
import ./rows { claim_at, is_at_home, saved_chore, saved_claim, saved_family }

spec fn keeps_choosing_rule(before: State, after: State, time: Moment) -> Bool {
  every key: state.EntryKey {
    if before.entries.row(key) is none
        and rules.has_chosen_first(before, time, key, after.entries.row(key)) returns is_kept {
      is_kept
    }
  }
}

proof fn claiming_keeps_rule(
  before: State,
  after: State,
  time: Moment,
  child: Viewer,
  slot: Slot,
  handed_in: Claim,
) {
  require child.is_from(before, handed_in.child, time)
  require every week: Week {
    if child.entry(before, Slot { ..slot, week }) is some(:claimed(it))
        and it.stage is :challenged(_) {
      it.child != child.id
    }
  }

  require after.entries.differs_only_at(before.entries, child.key_of(slot))
  require identical(after.entries.row(child.key_of(slot)), some(child.row_for(handed_in)))
  claim keeps_choosing_rule(before, after, time)
}

// The claim has gone, and what was said about handing it in again is so.
spec fn is_true_of(told: AfterWithdrawal, db: State, viewer: Viewer, gone: Terms) -> Bool {
  chore = saved_chore(db, viewer.family_id(), gone.slot.chore_id) else return false
  is_in_time = gone.slot.week + 1 >= viewer.this_week
  db.entries.row(viewer.key_of(gone.slot)) is none and match told {
    :too_late => not is_in_time
    :again(at_most, has_to_choose) => is_in_time
      and (at_most else gone.minutes) == min(gone.minutes, chore.details.ceiling)
      and (has_to_choose or every week: Week {
        if viewer.entry(db, Slot { ..gone.slot, week }) is some(:claimed(it))
            and it.stage is :challenged(_) {
          it.child != gone.child
        }
      })
  }
}

// The user is among those who have accepted that claim, and it's for the figure that they saw.
spec fn has_accepted(db: State, user: Text, terms: Terms) -> Bool {
  saved_claim(db, user, terms.slot) is some(saved)
    and saved.accepted_by.has(user)
    and saved.minutes == terms.minutes
}

// The user was free to accept the claim at `key`, and that's all that has happened to it.
spec fn is_acceptance(
  before: State,
  after: State,
  user: Text,
  time: Moment,
  key: state.EntryKey,
) -> Bool {
  earlier = claim_at(before, key) else return false
  later = claim_at(after, key) else return false
  family = saved_family(before, key.0) else return false
  is_settled = every id: Text {
    if is_at_home(before, key.0, id, :child) { id == earlier.child or later.accepted_by.has(id) }
  }

  is_at_home(before, key.0, user, :child)
    and earlier.child != user
    and earlier.stage is :open
    and family.week_at(time) <= (earlier.made_in else (key.1 + 1)) + 1
    and not earlier.accepted_by.has(user)
    and later == Claim { ..earlier, stage: later.stage, accepted_by: later.accepted_by }
    and later.accepted_by == earlier.accepted_by + [user]
    and if is_settled { later.stage == :accepted(user) } else { later.stage is :open }
}

// Nothing has changed, except that the user has accepted claims that are `listed`.
spec fn only_accepts(
  before: State,
  after: State,
  user: Text,
  time: Moment,
  listed: [Terms],
) -> Bool {
  identical(after, State { ..before, entries: after.entries }) and every key: state.EntryKey {
    identical(after.entries.row(key), before.entries.row(key))
      or (is_acceptance(before, after, user, time, key)
        and any terms in listed { terms.slot.week == key.1 and terms.slot.chore_id == key.2 })
  }
}

spec fn changes_only(before: State, after: State, key: state.EntryKey) -> Bool {
  identical(after, State { ..before, entries: after.entries })
    and after.entries.differs_only_at(before.entries, key)
}

proof fn accepts_one_more(
  start: State,
  before: State,
  after: State,
  sibling: Viewer,
  time: Moment,
  terms: Terms,
  listed: [Terms],
) {
  spec key = sibling.key_of(terms.slot)

  require only_accepts(start, before, sibling.id, time, listed) and listed.has(terms)
  require changes_only(before, after, key) and is_acceptance(before, after, sibling.id, time, key)

  claim only_accepts(start, after, sibling.id, time, listed)

  // It can't have been accepted earlier in the list, since the sibling wasn't among its acceptors.
  prove identical(before.entries.row(key), start.entries.row(key))
  prove is_acceptance(start, after, sibling.id, time, key)
}
