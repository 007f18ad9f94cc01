// The family's screen: who is in it, and what a parent can do about that.
import calls { Edit }
import server/backend { After, Now, Password, Tx, User }
import server/members
import server/private_rows { Private }
import ./access { Viewer }
import ./household { Family, Person, Profile, Role, Username }
import ./proofs/rows { saved_family, saved_person }
import ./state { database, State }
import ./unclaimed

// Someone in the family, as every screen shows them.
pub data Face { key id: Text, name: Text, color: household.Color }

pub spec fn Face.has_own_name(self, db: State) -> Bool {
  db.people.row(@id) is some(stored) and saved_person(db, stored.owner, @id)?.profile.name == @name
}

pub fn face(db: State, viewer: Viewer, id: Str) -> Face {
  claim if succeeds { result.id == id and result.has_own_name(db) }

  profile = viewer.relative(db, id).profile
  Face { id, name: profile.name, color: profile.color }
}

// The children who live at home.
pub fn children(db: State, viewer: Viewer) -> List<Face> {
  var found = List<Face>()
  for id, person in viewer.relatives(db) {
    if person.role is :child and not person.has_left { found.push(face(db, viewer, id)) }
  }

  found
}

pub data Relative {
  key id: Text,
  profile: Profile,
  role: Role,
  username: Text?,
  has_left: Bool,
  may_manage_account: Bool,
}

pub data Settings { name: household.Name, zone: household.ZoneName }

// A family starts with whichever zone its founder's browser gave, and the server may not know that.
fn settings_of(family: Family) -> Settings {
  Settings { name: family.name, zone: if family.has_known_zone() { family.zone } else { "UTC" } }
}

pub data Overview { family: Settings, relatives: List<Relative>, may_manage: Bool }

export query overview(user: User, db: State, now: Now) -> Overview {
  viewer = access.viewer(db, user, now)
  var relatives = List<Relative>()
  for id, person in viewer.relatives(db) {
    relatives.push(Relative {
      id,
      profile: person.profile,
      role: person.role,
      username: person.username.map(it => Text(it)),
      has_left: person.has_left,
      may_manage_account: viewer.manages_account(id),
    })
  }

  Overview { family: settings_of(viewer.family), relatives, may_manage: viewer.is_parent() }
}

export mutation update_family(edit db: State, edit tx: Tx, change: Edit<Settings>) -> Settings {
  claim if succeeds { unclaimed.costs_only(old db, db, old tx.now, []) }

  parent = access.parent(db, tx)
  settings = change.over(settings_of(parent.family))
  family = Family { name: settings.name, zone: settings.zone }
  if not family.has_known_zone() {
    fail calls.invalid("This server doesn't know that time zone.")
  }

  if family.week_at(tx.now) != parent.this_week {
    fail calls.invalid("It's a different week there right now. Try again tomorrow.")
  }

  save_family(edit db, parent, family)
  settings
}

fn save_family(edit db: State, viewer: Viewer, family: Family) {
  claim identical(db, State { ..old db, families: db.families })
  claim db.families.differs_only_at((old db).families, viewer.family_id())
  claim identical(saved_family(db, viewer.family_id()), some(family))

  db.families.put(viewer.family_id(), Private(viewer.family_id(), family))
}

export mutation update(edit db: State, edit tx: Tx, id: Text, change: Edit<Profile>) -> Profile {
  claim if succeeds { unclaimed.costs_only(old db, db, old tx.now, []) }

  parent = access.parent(db, tx)
  var person = parent.relative(db, id)
  person.profile = change.over(person.profile)
  save(edit db, parent, id, person)
  person.profile
}

pub fn save(edit db: State, viewer: Viewer, id: Str, person: Person) {
  claim identical(db, State { ..old db, people: db.people })
  claim db.people.differs_only_at((old db).people, id)
  claim identical(saved_person(db, viewer.family_id(), id), some(person))

  db.people.put(id, Private(viewer.family_id(), person))
}

// A transaction can't hash a password, so these two mutations do that first and return their
// change.
export mutation add(
  _user: User,
  profile: Profile,
  role: Role,
  username: Username,
  password: Password,
) -> After<NewAccount, Text> {
  After(NewAccount { profile, role, username, password: backend.hash_password(password, database) })
}

data NewAccount { profile: Profile, role: Role, username: Username, password: members.PasswordHash }

NewAccount is backend.Change {
  fn save(self, _user: User, edit db: State, edit tx: Tx) -> Text {
    parent = access.parent(db, tx)
    account = members.add_account(edit tx, @username, @password, database) catch refusal {
      if refusal.code != "taken" { fail refusal }
      fail calls.invalid("Someone already has that username. Try another.", field: "username")
    }

    if db.people.has(account.id) { panic("a new account isn't in a family") }
    person = Person { profile: @profile, role: @role, username: some(@username) }
    save(edit db, parent, account.id, person)
    account.id
  }
}

// For someone who has forgotten theirs, and has no address to mail a link to. It signs them out.
export mutation set_password(_user: User, id: Text, password: Password) -> After<NewPassword, ()> {
  After(NewPassword { id, password: backend.hash_password(password, database) })
}

data NewPassword { id: Text, password: members.PasswordHash }

NewPassword is backend.Change {
  fn save(self, _user: User, edit db: State, edit tx: Tx) {
    _ = access.parent(db, tx).managed_relative(db, @id)
    members.set_password(edit tx, @id, @password, members.allowed_by_app(), database)
  }
}
