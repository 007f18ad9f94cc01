// Moving someone out of the family, as when they leave home, and back in.
part proofs/leaving

import calls
import server/backend { Now, Tx, User }
import server/members
import ./access { Viewer }
import ./free_weeks
import ./household { Person }
import ./state { database, State }
import ./people
import ./unclaimed { Loss, Unclaimed }

// This is empty if they can't be moved out yet, since nothing would be lost.
export query cost(user: User, db: State, now: Now, id: Text) -> List<Loss> {
  parent = access.viewer(db, user, now)
  _ = parent.managed_relative(db, id)
  if unfinished_business(db, parent, id) is not none { return [] }
  unclaimed.as_losses(db, parent, unclaimed.of_child(db, parent, id))
}

// They can no longer sign in, and what they've earned stays in the history. `told` has the weeks
// that the question listed, from `cost`.
export mutation move_out(edit db: State, edit tx: Tx, id: Text, told: List<Unclaimed> = []) {
  claim if succeeds { unclaimed.costs_only(old db, db, old tx.now, told) }
  claim if succeeds { keeps_leaving_rule(old db, db, old tx.now) }

  parent = access.parent(db, tx)
  person = parent.managed_relative(db, id)
  if unfinished_business(db, parent, id) is some(reason) {
    fail calls.invalid("{person.profile.name} {reason}")
  }

  unclaimed.check_told(unclaimed.of_child(db, parent, id), told)
  members.disable(edit tx, id, members.allowed_by_app(), database)
  people.save(edit db, parent, id, Person { ..person, has_left: true })
  proof leaving_keeps_rule(old db, db, old tx.now, parent, id)
}

export mutation move_back(edit db: State, edit tx: Tx, id: Text) {
  claim if succeeds { unclaimed.costs_only(old db, db, old tx.now, []) }

  parent = access.parent(db, tx)
  person = parent.managed_relative(db, id)
  members.enable(edit tx, id, members.allowed_by_app(), database)
  people.save(edit db, parent, id, Person { ..person, has_left: false })
}

// Leaving mustn't be a way to back out of a challenge, or leave a chore with nobody to do it.
fn unfinished_business(db: State, parent: Viewer, id: Str) -> Str? {
  claim if succeeds and result is none {
    is_out_of_play(db, parent, id) and has_no_chores(db, parent, id)
  }

  if unfinished_play(db, parent, id) is some(reason) { return reason }
  unfinished_chores(db, parent, id)
}

fn unfinished_play(db: State, parent: Viewer, id: Str) -> Str? {
  claim if result is none { is_out_of_play(db, parent, id) }

  for _, handed_in in parent.unsettled(db) {
    if handed_in.child == id { return "has a claim that has to be settled first." }
    if handed_in.stage is :challenged(challenge) and challenge.by == id {
      return "has made a challenge that has to be settled first."
    }
  }

  if parent.booked_weeks(db).any((_, booked) => booked.challenge.by == id) {
    return "has a deal that has to run its course first."
  }

  none
}

fn unfinished_chores(db: State, parent: Viewer, id: Str) -> Str? {
  claim if succeeds and result is none { has_no_chores(db, parent, id) }

  for chore_id, saved in parent.chores(db) {
    if saved.is_retired { continue }
    if saved.last_turn().child == id { return "still has chores. Give them to someone else first." }
    if free_weeks.before_last_turn(db, parent, chore_id, saved)
        .any(it => saved.owner_in(it) == id) {
      return "has a chore to claim for before it changes hands."
    }
  }

  none
}
