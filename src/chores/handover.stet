// Giving a chore to another child, and the question that a parent is asked first.
part of chores

import ../free_weeks
import ../unclaimed { Loss, Unclaimed }

// The soonest that a handover may begin. It begins in the first free week from then.
pub type Start = this_week | next_week

// What a parent is asked before a handover. `loss` is what it would take from another child if it
// began this week, and `next_free` is the week in which it would begin otherwise.
pub data Question { loss: Loss, next_free: Week }

fn Question.week(self) -> Week { @loss.week.slot.week }

// The week that an answer to it names.
fn Question.named_by(self, start: Start) -> Week {
  if start is :this_week { @week() } else { @next_free }
}

// This is none if nothing would be lost.
export query cost_of_handover(
  user: User,
  db: State,
  now: Now,
  id: Text,
  owner_id: Text,
) -> Question? {
  parent = access.viewer(db, user, now)
  parent.check_is_parent()
  if parent.chore(db, id).last_turn().child == owner_id { return none }
  if not people.children(db, parent).any(child => child.id == owner_id) { return none }
  lost = try lost_by_handover(db, parent, id, owner_id).first()
  Question {
    loss: unclaimed.as_loss(db, parent, lost),
    next_free: free_weeks.next_opening(db, parent, id, 1, after: parent.this_week),
  }
}

fn lost_by_handover(db: State, parent: Viewer, id: Str, owner_id: Str) -> List<Unclaimed> {
  unclaimed.of_chore(db, parent, id)
    .filter(week => week.slot.week == parent.this_week and week.child != owner_id)
}

pub fn give(edit db: State, viewer: Viewer, id: Str, turn: Turn) {
  claim identical(db, State { ..old db, chores: db.chores })
  claim if succeeds { is_handed_over(old db, db, viewer.family_id(), id, turn) }
  claim if succeeds { has_only_new_turns(old db, db, viewer.family_id(), id) }

  viewer.check_is_child(db, turn.child)
  var saved = viewer.chore(db, id)
  saved.hand_over(turn, viewer.taken_weeks(db, id, turn.from))
  save(edit db, viewer, id, saved)
}
