// These tests break each rule in `State.rules` on purpose. The mutations never do, so nothing else
// would notice if a rule were weakened or removed.
import ./household { Role }

// Mom's children are Ann, Bo and Cy, and Ann does the dishes. Next door, Pat's child is Zed.
fn two_families() -> State {
  var db = State {}
  for parent in ["mom", "pat"] {
    put_family(edit db, parent, "Family")
    put_person(edit db, parent, :parent, family: parent)
  }

  for child in ["ann", "bo", "cy"] { put_person(edit db, child, :child) }
  put_person(edit db, "zed", :child, family: "pat")
  put_dishes(edit db, dishes())
  db
}

fn dishes(owner: Str = "ann") -> Chore {
  Chore {
    details: chore.Details {
      title: "Dishes",
      kind: :dishes,
      note: "",
      ceiling: 90,
      deal_length: 2,
    },
    turns: [chore.Turn { child: owner, from: -5 }],
  }
}

fn put_dishes(edit db: State, saved: Chore) {
  db.chores.put(("mom", "dishes"), Private("mom", saved))
}

fn put_family(edit db: State, id: Str, name: household.Name) {
  db.families.put(id, Private(id, Family { name, zone: "UTC" }))
}

fn put_person(edit db: State, id: Str, role: Role, family: Str = "mom") {
  db.people.put(id, Private(family, Person {
    profile: household.Profile { name: "Someone", color: :blue },
    role,
  }))
}

// Returns the name of the first rule that `user` would break by this edit, or "" if there's none.
fn broken(before: State, user: Str, make_edit: fn(edit State)) -> Text {
  var after = copy before, tx = saved_state.fake_tx(user, Moment.epoch())
  make_edit(edit after)
  saved_state.run_rules(before, after, edit tx)
  "{tx.broken_rule?.text() else ""}"
}

test "only a parent changes the family or its people" {
  (start, rule) = (two_families(), "only a parent changes the family or its people")
  expect broken(start, "mom", db => put_family(edit db, "mom", "Renamed")) == ""
  expect broken(start, "mom", db => put_person(edit db, "di", :child)) == ""

  other = each("ann", "pat", "di", "")
  expect broken(start, other, db => put_family(edit db, "mom", "Renamed")) == rule
  expect broken(start, other, db => put_person(edit db, "di", :child)) == rule
}

test "nobody's family or role changes" {
  (start, rule) = (two_families(), "nobody's family or role changes")
  expect broken(start, "mom", db => put_person(edit db, "ann", :parent)) == rule
  expect broken(start, "pat", db => put_person(edit db, "ann", :child, family: "pat")) == rule
  expect broken(start, "mom", db => db.people.remove("ann")) != ""
}

test "only a parent changes a chore" {
  (start, rule) = (two_families(), "only a parent changes a chore")
  expect broken(start, "mom", db => put_dishes(edit db, dishes(owner: "bo"))) == ""
  expect broken(start, each("ann", "bo", "pat"), db => put_dishes(edit db, dishes(owner: "bo")))
    == rule
}

test "a chore only goes to one of the family's children" {
  (start, rule) = (two_families(), "a chore only goes to one of the family's children")
  expect broken(start, "mom", db => put_dishes(edit db, dishes(owner: each("mom", "zed", "di"))))
    == rule
}
