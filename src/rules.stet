// What the rules in state.stet test. These are written apart from the code that makes the changes,
// so that one slip can't be in both.
import server/private_rows { Private }
import ./chore { Chore }
import ./entry { Challenge, Claim, Entry, Stage }
import ./household { Person, Role }
import ./state { EntryKey, State }

// Rules see every family's rows. The claim in main.stet keeps any other code from calling this.
fn inside<T>(stored: Private<T>) -> read T {
  from stored

  stored.read(private_rows.read_as(stored.owner)) else panic("a row's owner can read it")
}

pub fn has_role(db: State, user: Str, family: Str, role: Role) -> Bool {
  db.people.get(user) is some(stored) and stored.owner == family and inside(stored).role == role
}

// ## Families and people

fn is_founding(db: State, user: Str, family: Str) -> Bool {
  family == user and not db.people.has(user)
}

pub fn may_run(db: State, user: Str, family: Str) -> Bool {
  has_role(db, user, family, :parent) or is_founding(db, user, family)
}

pub fn may_save_person(db: State, user: Str, id: Str, family: Str) -> Bool {
  has_role(db, user, family, :parent) or (id == user and is_founding(db, user, family))
}

pub fn keeps_place(was: Private<Person>?, now: Private<Person>?) -> Bool {
  earlier = was else return true
  now is some(later) and later.owner == earlier.owner and inside(later).role == inside(earlier).role
}

// ## Chores

pub fn goes_to_child(db: State, family: Str, was: Private<Chore>?, now: Private<Chore>?) -> Bool {
  stored = now else return false
  child = inside(stored).last_turn().child
  is_same_child = was is some(earlier) and inside(earlier).last_turn().child == child
  stored.owner == family and (is_same_child or has_role(db, child, family, :child))
}

// ## Claims

fn claim_in(row: Private<Entry>?) -> Claim? {
  stored = try row
  match inside(stored) {
    :claimed(handed_in) => handed_in
  }
}

fn challenge_to(handed_in: Claim) -> Challenge? {
  match handed_in.stage {
    :open | :accepted(_) => none
    :challenged(challenge) | :lowered(challenge) => challenge
  }
}

fn answerer(handed_in: Claim) -> Text? {
  if handed_in.stage is :accepted(by) { by } else { challenge_to(handed_in)?.by }
}

pub fn may_hand_in(
  db: State,
  user: Str,
  time: Moment,
  key: EntryKey,
  now: Private<Entry>?,
) -> Bool {
  (family_id, week, chore_id) = key
  handed_in = claim_in(now) else return true
  family = db.families.get(family_id) else return false
  chore = db.chores.get((family_id, chore_id)) else return false
  this_week = inside(family).week_at(time)
  has_role(db, user, family_id, :child)
    and handed_in.child == user
    and handed_in.stage is :open
    and inside(chore).owner_in(week) == user
    and this_week - 1 <= week <= this_week
    and handed_in.minutes <= inside(chore).details.ceiling
}

pub fn may_answer(
  db: State,
  user: Str,
  key: EntryKey,
  was: Private<Entry>?,
  now: Private<Entry>?,
) -> Bool {
  later = claim_in(now) else return true
  by = answerer(later) else return true
  if claim_in(was) is some(earlier) and answerer(earlier) == by { return true }
  by == user and by != later.child and has_role(db, user, key.0, :child)
}

pub fn stands(
  db: State,
  user: Str,
  key: EntryKey,
  was: Private<Entry>?,
  now: Private<Entry>?,
) -> Bool {
  earlier = claim_in(was) else return true
  if now is none {
    return earlier.stage is :open and (earlier.child == user or has_role(db, user, key.0, :parent))
  }

  later = claim_in(now) else return false
  later == Claim { ..earlier, stage: later.stage } and follows(earlier.stage, later.stage)
}

fn follows(earlier: Stage, later: Stage) -> Bool {
  match (earlier, later) {
    (:open, :accepted(_) | :challenged(_)) => true
    (:challenged(first), :lowered(kept)) => kept == first
    else => later == earlier
  }
}

pub fn is_fair_challenge(
  db: State,
  key: EntryKey,
  was: Private<Entry>?,
  now: Private<Entry>?,
) -> Bool {
  later = claim_in(now) else return true
  challenge = challenge_to(later) else return true
  if claim_in(was) is some(earlier) and challenge_to(earlier) == challenge { return true }
  chore = db.chores.get((key.0, key.2)) else return false
  challenge.minutes < later.minutes and challenge.weeks == inside(chore).details.deal_length
}

pub fn may_decide(user: Str, was: Private<Entry>) -> Bool {
  earlier = claim_in(was) else return true
  earlier.stage is not :challenged(_) or earlier.child == user
}
