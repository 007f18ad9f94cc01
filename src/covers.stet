// Having another child do a chore for one week, after which it goes back by itself.
import calls
import server/backend { Tx }
import ./access { Viewer }
import ./chore { Chore, Turn }
import ./chores
import ./entry { Slot }
import ./state { State }
import ./unclaimed { Unclaimed }

// `told` is the week that the form showed, and the child who the parent was told would lose it.
export mutation arrange(edit db: State, edit tx: Tx, told: Unclaimed, child_id: Text) {
  (parent, slot) = (access.parent(db, tx), copy told.slot)
  var saved = parent.chore(db, slot.chore_id)
  if refusal(db, parent, saved, slot) is some(reason) { fail calls.invalid(reason) }
  owner = saved.owner_in(slot.week) else fail calls.invalid("Nobody has this chore in that week.")
  if owner != told.child {
    fail calls.invalid("That week has gone to {parent.name_of(db, owner)} since you were shown it.")
  }

  parent.check_is_child(db, child_id)
  if child_id == owner {
    fail calls.invalid("That week is already {parent.name_of(db, owner)}'s. Choose another child.")
  }

  saved.cover(Turn { child: child_id, from: slot.week })
  chores.save(edit db, parent, slot.chore_id, saved)
}

// Returns why nobody can cover that week, or none if they can.
fn refusal(db: State, parent: Viewer, saved: Chore, slot: Slot) -> Str? {
  if saved.is_retired { return "That chore has been retired." }
  if slot.week < parent.this_week { return "That week is over, so it can't change hands." }
  if slot.week > parent.this_week + 1 { return "Only this week or next week can be covered." }
  match parent.entry(db, slot) {
    some(:claimed(_)) => "That week has been claimed, so it can't change hands."
    some(:deal(_)) => "That week is part of a deal, so it can't change hands."
    none => none
  }
}
