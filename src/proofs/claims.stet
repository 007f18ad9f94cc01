// Why handing in a claim, and accepting several, keep the rules, and what a withdrawal promises.
// None of this is compiled.
part of claims

import ../../share/weeks { Week }
import ../rules
import ./rows { claim_at, is_at_home, saved_chore, saved_claim, saved_family }

spec fn keeps_choosing_rule(before: State, after: State, time: Moment) -> Bool {
  every key: state.EntryKey {
    if before.entries.row(key) is none
        and rules.has_chosen_first(before, time, key, after.entries.row(key)) returns is_kept {
      is_kept
    }
  }
}

proof fn claiming_keeps_rule(
  before: State,
  after: State,
  time: Moment,
  child: Viewer,
  slot: Slot,
  handed_in: Claim,
) {
  require child.is_from(before, handed_in.child, time)
  require every week: Week {
    if child.entry(before, Slot { ..slot, week }) is some(:claimed(it))
        and it.stage is :challenged(_) {
      it.child != child.id
    }
  }

  require after.entries.differs_only_at(before.entries, child.key_of(slot))
  require identical(after.entries.row(child.key_of(slot)), some(child.row_for(handed_in)))
  claim keeps_choosing_rule(before, after, time)
}

// The claim has gone, and what was said about handing it in again is so.
spec fn is_true_of(told: Prospect, db: State, viewer: Viewer, gone: Terms) -> Bool {
  chore = saved_chore(db, viewer.family_id(), gone.slot.chore_id) else return false
  is_in_time = gone.slot.week + 1 >= viewer.this_week
  db.entries.row(viewer.key_of(gone.slot)) is none and match told {
    :too_late => not is_in_time
    :again(at_most, has_to_choose) => is_in_time
      and (at_most else gone.minutes) == min(gone.minutes, chore.details.ceiling)
      and (has_to_choose or every week: Week {
        if viewer.entry(db, Slot { ..gone.slot, week }) is some(:claimed(it))
            and it.stage is :challenged(_) {
          it.child != gone.child
        }
      })
  }
}

// The user is among those who have accepted that claim, and it's for the figure that they saw.
spec fn has_accepted(db: State, user: Text, terms: Terms) -> Bool {
  saved_claim(db, user, terms.slot) is some(saved)
    and saved.accepted_by.has(user)
    and saved.minutes == terms.minutes
}

// The user was free to accept the claim at `key`, and that's all that has happened to it.
spec fn is_acceptance(
  before: State,
  after: State,
  user: Text,
  time: Moment,
  key: state.EntryKey,
) -> Bool {
  earlier = claim_at(before, key) else return false
  later = claim_at(after, key) else return false
  family = saved_family(before, key.0) else return false
  is_settled = every id: Text {
    if is_at_home(before, key.0, id, :child) { id == earlier.child or later.accepted_by.has(id) }
  }

  is_at_home(before, key.0, user, :child)
    and earlier.child != user
    and earlier.stage is :open
    and family.week_at(time) <= (earlier.made_in else (key.1 + 1)) + 1
    and not earlier.accepted_by.has(user)
    and later == Claim { ..earlier, stage: later.stage, accepted_by: later.accepted_by }
    and later.accepted_by == earlier.accepted_by + [user]
    and if is_settled { later.stage == :accepted(user) } else { later.stage is :open }
}

// Nothing has changed, except that the user has accepted claims that are `listed`.
spec fn only_accepts(
  before: State,
  after: State,
  user: Text,
  time: Moment,
  listed: [Terms],
) -> Bool {
  identical(after, State { ..before, entries: after.entries }) and every key: state.EntryKey {
    identical(after.entries.row(key), before.entries.row(key))
      or (is_acceptance(before, after, user, time, key)
        and any terms in listed { terms.slot.week == key.1 and terms.slot.chore_id == key.2 })
  }
}

// What `accept_listed` does.
spec fn is_one_acceptance(
  before: State,
  after: State,
  sibling: Viewer,
  children: [Text],
  terms: Terms,
) -> Bool {
  key = sibling.key_of(terms.slot)
  earlier = claim_at(before, key) else return false
  later = claim_at(after, key) else return false
  is_settled = every id in children { id == earlier.child or later.accepted_by.has(id) }
  identical(after, State { ..before, entries: after.entries })
    and after.entries.differs_only_at(before.entries, key)
    and sibling.person.role is :child
    and earlier.child != sibling.id
    and earlier.stage is :open
    and sibling.this_week <= (earlier.made_in else (key.1 + 1)) + 1
    and not earlier.accepted_by.has(sibling.id)
    and earlier.minutes == terms.minutes
    and later == Claim { ..earlier, stage: later.stage, accepted_by: later.accepted_by }
    and later.accepted_by == earlier.accepted_by + [sibling.id]
    and if is_settled { later.stage == :accepted(sibling.id) } else { later.stage is :open }
}

proof fn accepts_one_more(
  start: State,
  before: State,
  after: State,
  sibling: Viewer,
  time: Moment,
  children: [Text],
  terms: Terms,
  listed: [Terms],
) {
  require sibling.is_from(start, sibling.id, time) and sibling.lists_children(start, children)
  require only_accepts(start, before, sibling.id, time, listed) and listed.has(terms)
  require is_one_acceptance(before, after, sibling, children, terms)
  claim only_accepts(start, after, sibling.id, time, listed)

  // It can't have been accepted earlier in the list, since the sibling wasn't among its acceptors.
  key = sibling.key_of(terms.slot)
  prove identical(before.entries.row(key), start.entries.row(key))
  prove is_acceptance(start, after, sibling.id, time, key)
}
