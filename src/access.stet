// Who may see and do what. Queries and mutations get their rows from a Viewer, and don't test the
// caller themselves.
import calls
import server/backend { Now, User }
import server/private_rows { Private, Reader }
import ../share/weeks { Week }
import ./household { Family, Person }
import ./state { State }

// Someone who is calling, with the right to read their own family's rows and no others.
pub check Viewer {
  reader: Reader,
  pub readonly id: Text,
  pub readonly person: Person,
  pub readonly family: Family,
  pub readonly this_week: Week,
}

pub fn viewer(db: State, user: User, now: Now) -> Viewer {
  claim if succeeds { db.people.get(user.id)?.owner == result.reader.owner }

  look_up(db, user.id, now)
}

fn look_up(db: State, id: Str, now: Moment) -> Viewer {
  stored = db.people.get(id) else fail calls.forbidden("You aren't in a family.")
  reader = private_rows.read_as(stored.owner)
  person = stored.read(reader) else panic("a row's owner can read it")
  family = db.families.get(stored.owner)?.read(reader) else panic("a person's family is saved")
  Viewer { reader, id, person, family, this_week: family.week_at(now) }
}
