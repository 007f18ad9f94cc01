// What the rules in state.stet test. These are written apart from the code that makes the changes,
// so that one slip can't be in both.
import server/private_rows { Private }
import ./chore { Chore }
import ./household { Person, Role }
import ./state { State }

// Rules see every family's rows. The claim in main.stet keeps any other code from calling this.
fn inside<T>(stored: Private<T>) -> read T {
  from stored

  stored.read(private_rows.read_as(stored.owner)) else panic("a row's owner can read it")
}

pub fn has_role(db: State, user: Str, family: Str, role: Role) -> Bool {
  db.people.get(user) is some(stored) and stored.owner == family and inside(stored).role == role
}

// ## Families and people

fn is_founding(db: State, user: Str, family: Str) -> Bool {
  family == user and not db.people.has(user)
}

pub fn may_run(db: State, user: Str, family: Str) -> Bool {
  has_role(db, user, family, :parent) or is_founding(db, user, family)
}

pub fn may_save_person(db: State, user: Str, id: Str, family: Str) -> Bool {
  has_role(db, user, family, :parent) or (id == user and is_founding(db, user, family))
}

pub fn keeps_place(was: Private<Person>?, now: Private<Person>?) -> Bool {
  earlier = was else return true
  now is some(later) and later.owner == earlier.owner and inside(later).role == inside(earlier).role
}

// ## Chores

pub fn goes_to_child(db: State, family: Str, was: Private<Chore>?, now: Private<Chore>?) -> Bool {
  stored = now else return false
  child = inside(stored).last_turn().child
  is_same_child = was is some(earlier) and inside(earlier).last_turn().child == child
  stored.owner == family and (is_same_child or has_role(db, child, family, :child))
}
