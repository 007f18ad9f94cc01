// What the rules in state.stet test. These don't use access.stet or the mutations' helpers, so a
// slip there is caught here. Both sides do share a family's calendar, which is only tested, and
// the helpers that read a chore's turns and list entries, which have claims of their own.
import server/private_rows { Private }
import ../share/weeks { Week }
import ./chore { Chore, Turn }
import ./entry { Challenge, Claim, DealWeek, Entry, Stage }
import ./household { Person, Role }
import ./state { ChoreKey, EntryKey, State }

// Rules see every family's rows. The claim in main.stet keeps any other code from calling this.
fn inside<T>(stored: Private<T>) -> read T {
  from stored

  stored.read(private_rows.read_as(stored.owner)) else panic("a row's owner can read it")
}

pub fn has_role(db: State, user: Str, family: Str, role: Role) -> Bool {
  db.people.get(user) is some(stored) and stored.owner == family and inside(stored).role == role
}

pub fn has_left(db: State, id: Str) -> Bool {
  db.people.get(id) is some(stored) and inside(stored).has_left
}

fn week_at(db: State, family: Str, time: Moment) -> Week? {
  inside(try db.families.get(family)).week_at(time)
}

// ## Families and people

fn is_founding(db: State, user: Str, family: Str) -> Bool {
  family == user and not db.people.has(user)
}

pub fn may_run(db: State, user: Str, family: Str) -> Bool {
  has_role(db, user, family, :parent) or is_founding(db, user, family)
}

pub fn may_save_person(db: State, user: Str, id: Str, family: Str) -> Bool {
  has_role(db, user, family, :parent) or (id == user and is_founding(db, user, family))
}

pub fn keeps_place(old_row: Private<Person>?, new_row: Private<Person>?) -> Bool {
  earlier = old_row else return true
  new_row is some(later)
    and later.owner == earlier.owner
    and inside(later).role == inside(earlier).role
}

// The other rules go by the family's calendar, so moving that would be a way round them.
pub fn keeps_week(before: State, after: State, time: Moment, family: Str) -> Bool {
  this_week = week_at(before, family, time) else return true
  week_at(after, family, time) == this_week
}

// ## Chores

fn chore_in(db: State, key: ChoreKey) -> Chore? { inside(try db.chores.get(key)) }

// Whoever is given the chore, in any week from this one on, is one of the children at home.
pub fn goes_to_children(before: State, after: State, time: Moment, key: ChoreKey) -> Bool {
  later = chore_in(after, key) else return false
  this_week = week_at(before, key.0, time) else return false
  if after.chores.get(key)?.owner != key.0 { return false }
  earlier = chore_in(before, key)
  if earlier?.turns == later.turns { return true }
  for week in this_week..=max(this_week, horizon(earlier else later, later)) {
    owner = later.owner_in(week)
    if owner == earlier?.owner_in(week) { continue }
    child = owner else return false
    if not has_role(before, child, key.0, :child) or has_left(before, child) { return false }
  }

  true
}

// chore.stet proves that adding such turns leaves each earlier week with the same child.
pub fn keeps_past(before: State, after: State, time: Moment, key: ChoreKey) -> Bool {
  later = chore_in(after, key) else return false
  this_week = week_at(before, key.0, time) else return false
  earlier = chore_in(before, key) else return later.turns.all(turn => turn.from >= this_week)
  later.adds_turns_to(earlier, this_week)
}

pub fn keeps_taken_weeks(before: State, after: State, time: Moment, key: ChoreKey) -> Bool {
  earlier = chore_in(before, key) else return true
  later = chore_in(after, key) else return false
  this_week = week_at(before, key.0, time) else return false
  state.keys_between(before.entries, key.0, this_week).all(taken => {
    taken.2 != key.1 or later.owner_in(taken.1) == earlier.owner_in(taken.1)
  })
}

// From this week on, the chore belongs to its last turn, both before and after the change.
fn horizon(earlier: Chore, later: Chore) -> Week {
  max(earlier.last_turn().from, later.last_turn().from)
}

// ## Claims

fn claim_in(row: Private<Entry>?) -> Claim? {
  stored = try row
  if inside(stored) is :claimed(handed_in) { handed_in } else { none }
}

fn challenge_to(handed_in: Claim) -> Challenge? {
  match handed_in.stage {
    :open | :accepted(_) | :stood => none
    :challenged(challenge) | :lowered(challenge) | :passed(challenge, _) | :lapsed(challenge) =>
      challenge
  }
}

// Who has challenged the claim, or settled it by accepting.
fn last_to_answer(handed_in: Claim) -> Text? {
  if handed_in.stage is :accepted(by) { by } else { challenge_to(handed_in)?.by }
}

pub fn may_hand_in(
  db: State,
  user: Str,
  time: Moment,
  key: EntryKey,
  new_row: Private<Entry>?,
) -> Bool {
  (family_id, week, chore_id) = key
  handed_in = claim_in(new_row) else return true
  family = db.families.get(family_id) else return false
  chore = db.chores.get((family_id, chore_id)) else return false
  this_week = inside(family).week_at(time)
  has_role(db, user, family_id, :child)
    and handed_in.child == user
    and handed_in.stage is :open
    and handed_in.accepted_by.is_empty()
    and handed_in.made_in == this_week
    and not inside(chore).is_retired
    and inside(chore).idle_week != week
    and inside(chore).owner_in(week) == user
    and this_week - 1 <= week <= this_week
    and handed_in.minutes <= inside(chore).details.ceiling
}

pub fn may_answer(
  db: State,
  user: Str,
  key: EntryKey,
  old_row: Private<Entry>?,
  new_row: Private<Entry>?,
) -> Bool {
  later = claim_in(new_row) else return true
  earlier = claim_in(old_row) else Claim { ..later, stage: :open, accepted_by: [] }
  is_sibling = user != later.child and has_role(db, user, key.0, :child)
  if later.accepted_by.size > earlier.accepted_by.size
      and not (is_sibling and later.accepted_by == earlier.accepted_by + [Text(user)]) {
    return false
  }

  by = last_to_answer(later) else return true
  last_to_answer(earlier) == by or (is_sibling and by == user)
}

pub fn answers_once(old_row: Private<Entry>?, new_row: Private<Entry>?) -> Bool {
  earlier = claim_in(old_row) else return true
  later = claim_in(new_row) else return true
  if later.accepted_by.get(earlier.accepted_by.size) is some(by) and earlier.accepted_by.has(by) {
    return false
  }

  challenge = challenge_to(later) else return true
  challenge_to(earlier) == challenge or not later.accepted_by.has(challenge.by)
}

pub fn stands(
  db: State,
  user: Str,
  key: EntryKey,
  old_row: Private<Entry>?,
  new_row: Private<Entry>?,
) -> Bool {
  earlier = claim_in(old_row) else return true
  if new_row is none {
    return earlier.stage is :open
      and earlier.accepted_by.is_empty()
      and (earlier.child == user or has_role(db, user, key.0, :parent))
  }

  later = claim_in(new_row) else return false
  is_accepted_now = earlier.stage is :open
    and later.stage is :open | :accepted(_)
    and later.accepted_by == earlier.accepted_by + [Text(user)]
  later == Claim { ..earlier, stage: later.stage, accepted_by: later.accepted_by }
    and (is_accepted_now or later.accepted_by == earlier.accepted_by)
    and follows(earlier.stage, later.stage)
}

fn follows(earlier: Stage, later: Stage) -> Bool {
  match (earlier, later) {
    (:open, :accepted(_) | :challenged(_)) => true
    (:challenged(first), :lowered(kept) | :passed(kept, _)) => kept == first
    else => later == earlier
  }
}

// Only an acceptance settles an open claim, so a move doesn't, even if nobody is left to answer.
pub fn waits_for_siblings(
  db: State,
  key: EntryKey,
  old_row: Private<Entry>?,
  new_row: Private<Entry>?,
) -> Bool {
  earlier = claim_in(old_row) else return true
  later = claim_in(new_row) else return true
  if earlier.stage is not :open { return true }
  is_settled = later.stage is :accepted(_)
  if later.accepted_by.size == earlier.accepted_by.size { return not is_settled }
  is_settled == have_all_accepted(db, key.0, later)
}

fn have_all_accepted(db: State, family: Str, handed_in: Claim) -> Bool {
  claim result == every id: Text {
    if has_role(db, id, family, :child) and not has_left(db, id) and id != handed_in.child {
      handed_in.accepted_by.has(id)
    }
  }

  accepted = Set.of(handed_in.accepted_by)
  state.member_ids(db, family).all(id => {
    id == handed_in.child
      or accepted.has(id)
      or not has_role(db, id, family, :child)
      or has_left(db, id)
  })
}

pub fn is_fair_challenge(
  db: State,
  key: EntryKey,
  old_row: Private<Entry>?,
  new_row: Private<Entry>?,
) -> Bool {
  later = claim_in(new_row) else return true
  challenge = challenge_to(later) else return true
  if claim_in(old_row) is some(earlier) and challenge_to(earlier) == challenge { return true }
  chore = db.chores.get((key.0, key.2)) else return false
  challenge.minutes < later.minutes and challenge.weeks == inside(chore).details.deal_length
}

pub fn is_dated(
  db: State,
  time: Moment,
  key: EntryKey,
  old_row: Private<Entry>?,
  new_row: Private<Entry>?,
) -> Bool {
  some(:challenged(challenge)) = claim_in(new_row)?.stage else return true
  claim_in(old_row)?.stage is not some(:open) or challenge.made_in == week_at(db, key.0, time)
}

pub fn may_decide(user: Str, old_row: Private<Entry>) -> Bool {
  earlier = claim_in(old_row) else return true
  earlier.stage is not :challenged(_) or earlier.child == user
}

// The owner has until the end of the week after the one in which the challenge was made.
fn is_in_time(challenge: Challenge, claim_week: Week, this_week: Week) -> Bool {
  this_week <= (challenge.made_in else claim_week) + 1
}

fn claim_at(db: State, key: EntryKey) -> Claim? {
  saved = try db.entries.get(key)?.read(private_rows.read_as(key.0))
  if saved is :claimed(handed_in) { handed_in } else { none }
}

pub fn has_lapsed(db: State, time: Moment, key: EntryKey) -> Bool {
  some(:challenged(challenge)) = claim_at(db, key)?.stage else return false
  this_week = week_at(db, key.0, time) else return true
  not is_in_time(challenge, key.1, this_week)
}

// The siblings have until the end of the week after the one in which the claim was handed in.
fn is_open_to_answers(handed_in: Claim, claim_week: Week, this_week: Week) -> Bool {
  handed_in.stage is :open and this_week <= (handed_in.made_in else (claim_week + 1)) + 1
}

pub fn has_stood(db: State, time: Moment, key: EntryKey) -> Bool {
  handed_in = claim_at(db, key) else return false
  if handed_in.stage is not :open { return false }
  this_week = week_at(db, key.0, time) else return true
  not is_open_to_answers(handed_in, key.1, this_week)
}

// Whether `test` is true of any child who can still decide a challenge to a claim for the chore.
fn any_to_choose(db: State, key: ChoreKey, this_week: Week, test: fn(Str) -> Bool) -> Bool {
  claim result == any week: Week {
    chooser(db, (key.0, week, key.1), this_week) is some(child) and test(child)
  }

  state.challenged_weeks(db.entries, key.0, key.1)
    .any(week => chooser(db, (key.0, week, key.1), this_week) is some(child) and test(child))
}

fn chooser(db: State, key: EntryKey, this_week: Week) -> Text? {
  handed_in = try claim_at(db, key)
  :challenged(challenge) = handed_in.stage else return none
  if is_in_time(challenge, key.1, this_week) { handed_in.child } else { none }
}

pub fn has_chosen_first(db: State, time: Moment, key: EntryKey, new_row: Private<Entry>?) -> Bool {
  handed_in = claim_in(new_row) else return true
  this_week = week_at(db, key.0, time) else return false
  not any_to_choose(db, (key.0, key.2), this_week, child => child == handed_in.child)
}

// ## Deals

fn deal_in(row: Private<Entry>?) -> DealWeek? {
  stored = try row
  if inside(stored) is :deal(booked) { booked } else { none }
}

pub fn is_deal(stored: Private<Entry>) -> Bool { inside(stored) is :deal(_) }

// If this change passes a chore on, each of the agreed weeks is booked, and the challenger has the
// chore in them and afterward. None of those is in the past.
pub fn books_every_week(before: State, after: State, time: Moment, key: EntryKey) -> Bool {
  (family_id, claim_week, chore_id) = key
  some(:passed(challenge, from)) = claim_in(after.entries.get(key))?.stage else return true
  this_week = week_at(before, family_id, time) else return false
  chore = chore_in(after, (family_id, chore_id)) else return false
  for index in 0..challenge.weeks {
    booked = deal_in(after.entries.get((family_id, from + index, chore_id)))
    if booked != DealWeek { challenge, claim_week, number: index + 1 } { return false }
    if chore.owner_in(from + index) != challenge.by { return false }
  }

  from > claim_week and from >= this_week and chore.last_turn().child == challenge.by
}

// If this change passes a chore on, each earlier start would have run into a claim, another deal or
// the week that a sibling is partway through.
pub fn begins_promptly(before: State, after: State, time: Moment, key: EntryKey) -> Bool {
  (family_id, claim_week, chore_id) = key
  handed_in = claim_in(after.entries.get(key)) else return true
  :passed(challenge, from) = handed_in.stage else return true
  this_week = week_at(before, family_id, time) else return false
  is_theirs = chore_in(before, (family_id, chore_id))?.owner_in(this_week) == handed_in.child
  for start in max(if is_theirs { this_week } else { this_week + 1 }, claim_week + 1)..from {
    if not has_entry_in(before, (family_id, chore_id), start, challenge.weeks) { return false }
  }

  true
}

fn has_entry_in(db: State, key: ChoreKey, first: Week, count: Int) -> Bool {
  claim result
    == any week in first..first + count { db.entries.row((key.0, week, key.1)) is not none }

  for week in first..first + count {
    if db.entries.has((key.0, week, key.1)) { return true }
  }

  false
}

// Someone may be partway through a week that has begun, and any entry would stop them claiming it.
pub fn may_fill(before: State, user: Str, time: Moment, key: EntryKey) -> Bool {
  (family_id, week, chore_id) = key
  this_week = week_at(before, family_id, time) else return false
  week > this_week or chore_in(before, (family_id, chore_id))?.owner_in(week) == user
}

// A week is only booked as one of those that a challenger agreed to, and at their figure.
pub fn was_agreed(after: State, key: EntryKey) -> Bool {
  (family_id, week, chore_id) = key
  booked = deal_in(after.entries.get(key)) else return true
  source = claim_in(after.entries.get((family_id, booked.claim_week, chore_id))) else return false
  source.stage is :passed(challenge, from)
    and challenge == booked.challenge
    and from <= week < from + challenge.weeks
}

// All that has changed about the chore is that it goes to whoever has just been booked for it.
pub fn is_moved_by_deal(before: State, after: State, key: ChoreKey) -> Bool {
  earlier = chore_in(before, key) else return false
  later = chore_in(after, key) else return false
  turn = later.turns.get(earlier.turns.size) else return false
  first_week: EntryKey = (key.0, turn.from, key.1)
  for week in turn.from..horizon(earlier, later) {
    is_taken = before.entries.has((key.0, week, key.1))
    if later.owner_in(week) != if is_taken { earlier.owner_in(week) } else { turn.child } {
      return false
    }
  }

  later == Chore { ..earlier, turns: later.turns }
    and later.adds_turns_to(earlier, turn.from)
    and later.last_turn().child == turn.child
    and not before.entries.has(first_week)
    and deal_in(after.entries.get(first_week))?.challenge.by == turn.child
}

// ## Changes that wait for claims and deals

// Whether `test` is true of any claim that isn't settled, or any week of a deal that isn't over.
fn any_unfinished(
  db: State,
  family: Str,
  this_week: Week,
  test: fn(EntryKey, Entry) -> Bool,
) -> Bool {
  claim result == any key: EntryKey {
    unfinished_at(db, family, this_week, key) is some(saved) and test(key, saved)
  }

  keys =
    state.unsettled_keys(db.entries, family) + state.keys_between(db.entries, family, this_week)
  keys.any(key => unfinished_at(db, family, this_week, key) is some(saved) and test(key, saved))
}

fn unfinished_at(db: State, family: Str, this_week: Week, key: EntryKey) -> Entry? {
  if key.0 != family { return none }
  saved = try db.entries.get(key)?.read(private_rows.read_as(family))
  is_unfinished = match saved {
    :claimed(handed_in) => is_open_to_answers(handed_in, key.1, this_week)
      or (handed_in.stage is :challenged(challenge) and is_in_time(challenge, key.1, this_week))
    :deal(_) => key.1 >= this_week
  }

  if is_unfinished { saved } else { none }
}

pub fn keeps_description(before: State, after: State, time: Moment, key: ChoreKey) -> Bool {
  earlier = chore_in(before, key)?.details else return true
  later = chore_in(after, key)?.details else return false
  if later.title == earlier.title and later.note == earlier.note { return true }
  this_week = week_at(before, key.0, time) else return false
  not any_unfinished(after, key.0, this_week, (entry_key, saved) => {
    entry_key.2 == key.1 and not (saved is :claimed(it) and it.stage is :open)
  })
}

pub fn may_retire(before: State, after: State, time: Moment, key: ChoreKey) -> Bool {
  if chore_in(after, key)?.is_retired != true or chore_in(before, key)?.is_retired == true {
    return true
  }

  this_week = week_at(before, key.0, time) else return false
  not any_unfinished(after, key.0, this_week, (entry_key, _) => entry_key.2 == key.1)
}

// Whether `test` is true of anyone who has the chore in a free week, from this one on.
fn any_to_do_it(db: State, key: ChoreKey, this_week: Week, test: fn(Str) -> Bool) -> Bool {
  claim result
    == (chore_in(db, key) is some(it)
      and not it.is_retired
      and (test(it.last_turn().child) or any week in this_week..it.last_turn().from {
        db.entries.row((key.0, week, key.1)) is none
          and it.owner_in(week) is some(child)
          and test(child)
      }))

  chore = chore_in(db, key) else return false
  if chore.is_retired { return false }
  for week in this_week..chore.last_turn().from {
    if not db.entries.has((key.0, week, key.1))
        and chore.owner_in(week) is some(child)
        and test(child) {
      return true
    }
  }

  test(chore.last_turn().child)
}

pub fn may_bring_back(before: State, after: State, time: Moment, key: ChoreKey) -> Bool {
  if chore_in(before, key)?.is_retired != true or chore_in(after, key)?.is_retired == true {
    return true
  }

  this_week = week_at(before, key.0, time) else return false
  not any_to_do_it(after, key, this_week, child => has_left(after, child))
}

pub fn is_moving_out(before: State, after: State, id: Str) -> Bool {
  has_left(after, id) and not has_left(before, id)
}

pub fn may_move_out(before: State, after: State, time: Moment, id: Str) -> Bool {
  if not is_moving_out(before, after, id) { return true }
  family = after.people.get(id)?.owner else return false
  this_week = week_at(before, family, time) else return false
  not any_unfinished(after, family, this_week, (_, saved) => is_party_to(saved, id))
    and not after.chores.all()
      .under(family)
      .keys()
      .any(key => any_to_do_it(after, key, this_week, child => child == id))
}

pub fn is_party_to(saved: Entry, id: Str) -> Bool {
  match saved {
    :claimed(handed_in) => handed_in.child == id or challenge_to(handed_in)?.by == id
    :deal(booked) => booked.challenge.by == id
  }
}
