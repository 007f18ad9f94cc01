// Giving a chore to another child, and the question that a parent is asked first.
part of chores

import ../free_weeks
import ../unclaimed { Loss, Unclaimed }

// The soonest that a handover may begin. It begins in the first free week from then.
pub type Start = this_week | next_week

// What a parent is asked before a handover. `loss` is what it would take from another child if it
// began this week, and `next_free` is the week in which it would begin otherwise.
pub data HandoverQuestion { loss: Loss, next_free: Week }

fn HandoverQuestion.week(self) -> Week { @loss.week.slot.week }

// The week that an answer to it names.
fn HandoverQuestion.named_by(self, start: Start) -> Week {
  if start is :this_week { @week() } else { @next_free }
}

// This is none if nothing would be lost.
export query cost_of_handover(
  user: User,
  db: State,
  now: Now,
  id: Text,
  owner_id: Text,
) -> HandoverQuestion? {
  parent = access.viewer(db, user, now)
  parent.check_is_parent()
  saved = parent.chore(db, id)
  if saved.last_turn().child == owner_id { return none }
  if not people.children(db, parent).any(child => child.id == owner_id) { return none }
  lost = try lost_by_handover(db, parent, id, saved, owner_id)
  HandoverQuestion {
    loss: unclaimed.as_loss(db, parent, lost),
    next_free: free_weeks.next_opening(db, parent, id, 1, after: parent.this_week),
  }
}

// What another child would lose if the chore went to `owner_id` this week.
fn lost_by_handover(db: State, parent: Viewer, id: Str, saved: Chore, owner_id: Str) -> Unclaimed? {
  week = try unclaimed.of_slot(db, parent, saved, Slot { chore_id: id, week: parent.this_week })
  if week.child == owner_id { none } else { week }
}

// The new owner's turn, and the unclaimed week that it takes from another child, if any.
data Plan { turn: Turn, lost: Unclaimed? }

// This is none if the chore has already been given to them.
fn plan_handover(
  db: State,
  parent: Viewer,
  id: Str,
  saved: Chore,
  owner_id: Str,
  start: Start,
) -> Plan? {
  if saved.last_turn().child == owner_id { return none }
  after = if start is :next_week { some(parent.this_week) } else { none }
  turn = Turn { child: owner_id, from: free_weeks.next_opening(db, parent, id, 1, after: after) }
  if start is :next_week { return Plan { turn, lost: none } }

  // `give` tests this too, but too late. No question is asked about someone who can't have the
  // chore, so `check_answer` would first refuse it for a week that the parent wasn't shown.
  parent.check_is_child(db, owner_id)
  Plan { turn, lost: lost_by_handover(db, parent, id, saved, owner_id) }
}

// Refuses a plan that the parent hasn't agreed to. Several of these can apply at once, as when a
// week has ended since they were asked, and they're given the first.
fn check_answer(asked: HandoverQuestion?, start: Start, plan: Plan?, this_week: Week) {
  if plan?.lost is some(lost) and asked?.loss.week != lost { fail unclaimed.not_told() }
  question = asked else return
  if question.week() != this_week {
    fail calls.invalid("The week that you were asked about has ended, so nothing was saved.")
  }

  turn = plan?.turn
    else fail calls.invalid("This chore has already been given to them, so nothing was saved.")
  if turn.from != question.named_by(start) {
    fail calls.invalid("That week now has a claim or a deal, so nothing was saved.")
  }
}

pub fn give(edit db: State, viewer: Viewer, id: Str, turn: Turn) {
  claim identical(db, State { ..old db, chores: db.chores })
  claim if succeeds { is_handed_over(old db, db, viewer.family_id(), id, turn) }
  claim if succeeds { has_only_new_turns(old db, db, viewer.family_id(), id) }

  viewer.check_is_child(db, turn.child)
  var saved = viewer.chore(db, id)
  saved.hand_over(turn, viewer.taken_weeks(db, id, turn.from))
  save(edit db, viewer, id, saved)
}
