// The list of chores, which a parent sets up.
part proofs/chores

import calls { Edit }
import server/backend { Now, Tx, User }
import server/private_rows { Private }
import ../share/weeks { Week }
import ./access { Viewer }
import ./chore { Chore, DealLength, Details, Kind, Minutes, Note, Title, Turn }
import ./entry { Slot }
import ./people { Face }
import ./state { State }
import ./unclaimed { Loss, Unclaimed }

// What a parent decides about a chore.
pub data Setup {
  title: Title,
  kind: Kind = :other,
  note: Note = "",
  ceiling: Minutes = 120,
  deal_length: DealLength = 4,
  owner_id: Text,
}

fn Setup.of(saved: Chore) -> Setup {
  Details { title, kind, note, ceiling, deal_length } = saved.details
  Setup { title, kind, note, ceiling, deal_length, owner_id: saved.last_turn().child }
}

fn Setup.details(self) -> Details {
  Details { title: @title, kind: @kind, note: @note, ceiling: @ceiling, deal_length: @deal_length }
}

pub data Handover { to: Face, key week: Week }

// `owner` has the chore this week, and `handovers` are its moves after that, in order.
pub data ListedChore {
  key id: Text,
  setup: Setup,
  owner: Face,
  handovers: List<Handover>,
  is_retired: Bool,
}

pub data ChoreList { chores: List<ListedChore>, children: List<Face>, may_manage: Bool }

export query list(user: User, db: State, now: Now) -> ChoreList {
  viewer = access.viewer(db, user, now)
  ChoreList {
    chores: viewer.chores(db).map((id, saved) => listed(db, viewer, id, saved)),
    children: people.children(db, viewer),
    may_manage: viewer.is_parent(),
  }
}

fn listed(db: State, viewer: Viewer, id: Str, saved: Chore) -> ListedChore {
  owner = saved.owner_in(viewer.this_week) else saved.last_turn().child
  ListedChore {
    id,
    setup: Setup.of(saved),
    is_retired: saved.is_retired,
    owner: people.face(db, viewer, owner),
    handovers: handovers(db, viewer, saved),
  }
}

fn handovers(db: State, viewer: Viewer, saved: Chore) -> List<Handover> {
  var found = List<Handover>()
  for week in viewer.this_week + 1..=saved.last_turn().from {
    if saved.owner_in(week) is some(next) and saved.owner_in(week - 1) != next {
      found.push(Handover { to: people.face(db, viewer, next), week })
    }
  }

  found
}

export mutation add(edit db: State, edit tx: Tx, setup: Setup) -> Text {
  claim if succeeds { unclaimed.costs_only(old db, db, old tx.now, []) }

  parent = access.parent(db, tx)
  parent.check_is_child(db, setup.owner_id)
  id = tx.new_id()
  if db.chores.has((parent.family_id(), id)) { panic("a new id isn't in use") }
  first_turn = Turn { child: setup.owner_id, from: parent.this_week }
  save(edit db, parent, id, Chore { details: setup.details(), turns: [first_turn] })
  id
}

// The soonest that a handover may begin. It begins in the first free week from then.
pub type Start = this_week | next_week

// What a parent is asked before a handover. `loss` is what it would take from another child if it
// began this week, and `next_free` is the week in which it would begin otherwise.
pub data Question { loss: Loss, next_free: Week }

fn Question.week(self) -> Week { @loss.week.slot.week }

// The week that an answer to it names.
fn Question.named_by(self, start: Start) -> Week {
  if start is :this_week { @week() } else { @next_free }
}

// This is none if nothing would be lost.
export query cost_of_handover(
  user: User,
  db: State,
  now: Now,
  id: Text,
  owner_id: Text,
) -> Question? {
  parent = access.viewer(db, user, now)
  parent.check_is_parent()
  if parent.chore(db, id).last_turn().child == owner_id { return none }
  if not people.children(db, parent).any(child => child.id == owner_id) { return none }
  lost = try lost_by_handover(db, parent, id, owner_id).first()
  Question {
    loss: unclaimed.as_loss(db, parent, lost),
    next_free: next_opening(db, parent, id, 1, after: parent.this_week),
  }
}

fn lost_by_handover(db: State, parent: Viewer, id: Str, owner_id: Str) -> List<Unclaimed> {
  unclaimed.of_chore(db, parent, id)
    .filter(week => week.slot.week == parent.this_week and week.child != owner_id)
}

export mutation update(
  edit db: State,
  edit tx: Tx,
  id: Text,
  asked: Question?,
  change: Edit<Setup>,
  start: Start = :this_week,
) -> Setup {
  claim if succeeds { unclaimed.costs_only(old db, db, old tx.now, told_by(asked)) }
  claim if succeeds and asked is some(question) and access.actor(old db, old tx) returns viewer {
    question.week() == viewer.this_week
      and is_handed_over(old db, db, viewer.family_id(), id, Turn {
        child: result.owner_id,
        from: question.named_by(start),
      })
  }

  claim if succeeds { keeps_turn_rules(old db, db, old tx.now) }
  claim if succeeds { keeps_description_rule(old db, db, old tx.now) }

  parent = access.parent(db, tx)
  var saved = parent.chore(db, id)
  setup = change.over(Setup.of(saved))
  if setup.details().description() != saved.details.description()
      and hold_on_challenger(db, parent, id) is some(hold) {
    fail calls.invalid(
      "{saved.details.title} has {hold}, so its name and what counts as done can't change yet."
    )
  }

  is_handover = setup.owner_id != saved.last_turn().child
  if is_handover and start is :this_week {
    parent.check_is_child(db, setup.owner_id)
    unclaimed.check_told(lost_by_handover(db, parent, id, setup.owner_id), told_by(asked))
  }

  after = if start is :next_week { some(parent.this_week) } else { none }
  turn = Turn { child: setup.owner_id, from: next_opening(db, parent, id, 1, after: after) }
  if asked is some(question) {
    if question.week() != parent.this_week {
      fail calls.invalid("The week that you were asked about has ended, so nothing was saved.")
    }

    if not is_handover {
      fail calls.invalid("This chore has already been given to them, so nothing was saved.")
    }

    if turn.from != question.named_by(start) {
      fail calls.invalid("That week now has a claim or a deal, so nothing was saved.")
    }
  }

  saved.details = setup.details()
  save(edit db, parent, id, saved)
  proof same_turns_keep_rules(old db, db, tx.now, parent.family_id(), id)
  if is_handover {
    give(edit db, parent, id, turn)
    proof handover_keeps_rules(old db, db, tx.now, parent.family_id(), id, turn)
  }

  proof editing_keeps_rule(old db, db, tx.now, parent, id)
  setup
}

fn told_by(asked: Question?) -> List<Unclaimed> {
  if asked is some(question) { [question.loss.week] } else { [] }
}

fn hold_on_challenger(db: State, parent: Viewer, id: Str) -> Str? {
  claim if result is none { holds_no_challenger(db, parent, id) }

  if not parent.choosers(db, id).is_empty() { return "a challenge waiting" }
  if parent.booked_weeks(db).any((slot, _) => slot.chore_id == id) {
    return "a deal that isn't over"
  }

  none
}

// This is empty if the chore can't be retired yet, since nothing would be lost.
export query cost_of_retiring(user: User, db: State, now: Now, id: Text) -> List<Loss> {
  parent = access.viewer(db, user, now)
  parent.check_is_parent()
  if unfinished_play(db, parent, id) is not none { return [] }
  unclaimed.as_losses(db, parent, unclaimed.of_chore(db, parent, id))
}

// A retired chore can't be claimed, and stays in the history. Everything about it has to be played
// out first, or a challenger could be paid for a chore that nobody needs done.
export mutation retire(edit db: State, edit tx: Tx, id: Text, told: List<Unclaimed> = []) {
  claim if succeeds { unclaimed.costs_only(old db, db, old tx.now, told) }
  claim if succeeds { keeps_turn_rules(old db, db, old tx.now) }
  claim if succeeds { keeps_retiring_rule(old db, db, old tx.now) }

  parent = access.parent(db, tx)
  saved = parent.chore(db, id)
  if unfinished_play(db, parent, id) is some(reason) {
    fail calls.invalid("{saved.details.title} {reason}")
  }

  unclaimed.check_told(unclaimed.of_chore(db, parent, id), told)
  save(edit db, parent, id, saved.retired(parent.this_week))
  proof retiring_keeps_rule(old db, db, tx.now, parent, id)
  proof same_turns_keep_rules(old db, db, tx.now, parent.family_id(), id)
}

fn unfinished_play(db: State, parent: Viewer, id: Str) -> Str? {
  claim if result is none { is_played_out(db, parent, id) }

  if parent.unsettled(db).any((slot, _) => slot.chore_id == id) {
    return "has a claim that has to be settled first."
  }

  if parent.booked_weeks(db).any((slot, _) => slot.chore_id == id) {
    return "has a deal that has to run its course first."
  }

  none
}

export mutation bring_back(edit db: State, edit tx: Tx, id: Text) {
  claim succeeds == can_come_back(old db, old tx.user_id, id)
  claim if succeeds and access.actor(old db, old tx) returns viewer {
    is_brought_back(old db, db, viewer, id)
  }

  claim if succeeds { unclaimed.costs_only(old db, db, old tx.now, []) }
  claim if succeeds { keeps_turn_rules(old db, db, old tx.now) }
  claim if succeeds { keeps_return_rule(old db, db, old tx.now) }

  parent = access.parent(db, tx)
  saved = parent.chore(db, id)
  parent.check_is_child(db, saved.last_turn().child)
  save(edit db, parent, id, without_leavers(db, parent, id, saved).brought_back(parent.this_week))
  proof returning_keeps_rules(old db, db, tx.now, parent, id)
}

// Gives the chore's owner each free week, from this one on, that's with someone who has moved out.
fn without_leavers(db: State, viewer: Viewer, id: Str, saved: Chore) -> Chore {
  claim result.has_all_but_turns_of(saved)
  claim has_taken_over(db, viewer, id, saved, result, saved.last_turn().from)

  var changed = copy saved
  for week in viewer.this_week..saved.last_turn().from {
    invariant changed.has_all_but_turns_of(saved)
    invariant has_taken_over(db, viewer, id, saved, changed, week)

    if is_free(db, viewer, id, week, 1)
        and saved.owner_in(week) is some(child)
        and not viewer.lives_with(db, child) {
      changed.cover(Turn { child: saved.last_turn().child, from: week })
    }
  }

  changed
}

// The children who have the chore in a week that's still to be claimed, from this one on. That can
// include someone who is handing it over, if their claim has been withdrawn.
pub fn still_to_do_it(db: State, viewer: Viewer, id: Str, saved: Chore) -> List<Text> {
  claim lists_owners(db, viewer, id, saved, result)

  var children: List<Text> = [saved.last_turn().child]
  for week in viewer.this_week..saved.last_turn().from {
    if is_free(db, viewer, id, week, 1) and saved.owner_in(week) is some(child) {
      children.push(child)
    }
  }

  children
}

// The first week from which someone else could have the chore for `length` weeks. It isn't in the
// past, and nobody has claimed or been promised any of them.
pub fn next_opening(db: State, viewer: Viewer, id: Str, length: Int, after: Week? = none) -> Week {
  spec earliest = if after is some(week) {
    max(viewer.this_week, week + 1)
  } else {
    viewer.this_week
  }

  claim is_first_opening(db, viewer.family_id(), id, earliest, length, result)

  var first = viewer.this_week
  if after is some(week) { first = max(first, week + 1) }
  while not is_free(db, viewer, id, first, length) { first += 1 }
  first
}

fn is_free(db: State, viewer: Viewer, chore_id: Str, first: Week, length: Int) -> Bool {
  claim result == are_free(db, viewer.family_id(), chore_id, first, length)

  for week in first..first + length {
    if db.entries.has(viewer.key_of(Slot { chore_id, week })) { return false }
  }

  true
}

pub fn give(edit db: State, viewer: Viewer, id: Str, turn: Turn) {
  claim identical(db, State { ..old db, chores: db.chores })
  claim if succeeds { is_handed_over(old db, db, viewer.family_id(), id, turn) }
  claim if succeeds { has_only_new_turns(old db, db, viewer.family_id(), id) }

  viewer.check_is_child(db, turn.child)
  var saved = viewer.chore(db, id)
  saved.hand_over(turn, viewer.taken_weeks(db, id, turn.from))
  save(edit db, viewer, id, saved)
}

pub fn save(edit db: State, viewer: Viewer, id: Str, take changed: Chore) {
  claim identical(db, State { ..old db, chores: db.chores })
  claim db.chores.differs_only_at((old db).chores, (viewer.family_id(), id))
  claim identical(saved_chore(db, viewer.family_id(), id), some(old changed))

  db.chores.put((viewer.family_id(), id), Private(viewer.family_id(), changed))
}
