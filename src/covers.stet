// Having another child do a chore for one week, after which it goes back by itself.
part proofs/covers

import calls
import server/backend { Now, Tx, User }
import ../share/weeks { Week }
import ./access { Viewer }
import ./chore { Chore, Turn }
import ./chores
import ./entry { Slot }
import ./people { Face }
import ./state { State }
import ./unclaimed { Loss, Unclaimed }

// `loss` says whose week it is, and `refusal` why it can't be covered, if it can't.
pub data WeekChoice { key week: Week, loss: Loss, refusal: Text? }

pub data CoverChoices {
  chore_id: Text,
  title: Text,
  this_week: Week,
  weeks: List<WeekChoice>,
  children: List<Face>,
}

export query choices(user: User, db: State, now: Now, id: Text) -> CoverChoices {
  parent = access.viewer(db, user, now)
  parent.check_is_parent()
  saved = parent.chore(db, id)
  var offered = List<WeekChoice>()
  for week in parent.this_week..=parent.this_week + 1 {
    slot = Slot { chore_id: id, week }
    child = saved.owner_in(week) else continue
    loss = unclaimed.as_loss(db, parent, Unclaimed { slot, child })
    offered.push(WeekChoice { week, loss, refusal: refusal(db, parent, saved, slot) })
  }

  CoverChoices {
    chore_id: id,
    title: saved.details.title,
    this_week: parent.this_week,
    weeks: offered,
    children: people.children(db, parent),
  }
}

// `told` is the week that the form showed, and the child who the parent was told would lose it.
export mutation arrange(edit db: State, edit tx: Tx, told: Unclaimed, child_id: Text) {
  claim if succeeds { is_covered(old db, db, old tx.user_id, told.slot, child_id) }
  claim succeeds == may_cover(old db, old tx.user_id, old tx.now, told, child_id)
  claim if succeeds { unclaimed.costs_only(old db, db, old tx.now, [told]) }
  claim if succeeds { chores.keeps_turn_rules(old db, db, old tx.now) }

  (parent, slot) = (access.parent(db, tx), copy told.slot)
  var saved = parent.chore(db, slot.chore_id)
  if refusal(db, parent, saved, slot) is some(reason) { fail calls.invalid(reason) }
  owner = saved.owner_in(slot.week) else fail calls.invalid("Nobody has this chore in that week.")
  if owner != told.child {
    fail calls.invalid("That week has gone to {parent.name_of(db, owner)} since you were shown it.")
  }

  parent.check_is_child(db, child_id)
  if child_id == owner {
    fail calls.invalid("That week is already {parent.name_of(db, owner)}'s. Choose another child.")
  }

  saved.cover(Turn { child: child_id, from: slot.week })
  chores.save(edit db, parent, slot.chore_id, saved)
}

// Returns why nobody can cover that week, or none if they can.
fn refusal(db: State, parent: Viewer, saved: Chore, slot: Slot) -> Str? {
  if saved.is_retired { return "That chore has been retired." }
  if slot.week < parent.this_week { return "That week is over, so it can't change hands." }
  if slot.week > parent.this_week + 1 { return "Only this week or next week can be covered." }
  if not db.entries.has(parent.key_of(slot)) { return none }
  match parent.entry(db, slot) {
    some(:deal(_)) => "That week is part of a deal, so it can't change hands."
    else => "That week has been claimed, so it can't change hands."
  }
}
