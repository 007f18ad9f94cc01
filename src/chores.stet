// The list of chores, and adding to it. A parent's other changes to a chore are in chores/. Those
// are parts of this module, since the address of each call begins with its module's name.
part chores/editing, chores/handover, chores/retiring, chores/bringing_back
part proofs/turns, proofs/editing, proofs/retiring, proofs/bringing_back

import server/backend { Now, Tx, User }
import server/private_rows { Private }
import ../share/weeks { Week }
import ./access { Viewer }
import ./chore { Chore, DealLength, Details, Kind, Minutes, Note, Title, Turn }
import ./entry { Slot }
import ./people { Face }
import ./state { State }
import ./unclaimed

// What a parent decides about a chore.
pub data Setup {
  title: Title,
  kind: Kind = :other,
  note: Note = "",
  ceiling: Minutes = 120,
  deal_length: DealLength = 4,
  owner_id: Text,
}

fn Setup.of(saved: Chore) -> Setup {
  Details { title, kind, note, ceiling, deal_length } = saved.details
  Setup { title, kind, note, ceiling, deal_length, owner_id: saved.last_turn().child }
}

fn Setup.details(self) -> Details {
  Details { title: @title, kind: @kind, note: @note, ceiling: @ceiling, deal_length: @deal_length }
}

pub data Handover { to: Face, key week: Week }

// `owner` has the chore this week, and `handovers` are its moves after that, in order.
pub data ListedChore {
  key id: Text,
  setup: Setup,
  owner: Face,
  handovers: List<Handover>,
  is_retired: Bool,
}

pub data ChoreList { chores: List<ListedChore>, children: List<Face>, may_manage: Bool }

export query list(user: User, db: State, now: Now) -> ChoreList {
  viewer = access.viewer(db, user, now)
  ChoreList {
    chores: viewer.chores(db).map((id, saved) => listed(db, viewer, id, saved)),
    children: people.children(db, viewer),
    may_manage: viewer.is_parent(),
  }
}

fn listed(db: State, viewer: Viewer, id: Str, saved: Chore) -> ListedChore {
  owner = saved.owner_in(viewer.this_week) else saved.last_turn().child
  ListedChore {
    id,
    setup: Setup.of(saved),
    is_retired: saved.is_retired,
    owner: people.face(db, viewer, owner),
    handovers: handovers(db, viewer, saved),
  }
}

fn handovers(db: State, viewer: Viewer, saved: Chore) -> List<Handover> {
  var found = List<Handover>()
  for week in viewer.this_week + 1..=saved.last_turn().from {
    if saved.owner_in(week) is some(next) and saved.owner_in(week - 1) != next {
      found.push(Handover { to: people.face(db, viewer, next), week })
    }
  }

  found
}

export mutation add(edit db: State, edit tx: Tx, setup: Setup) -> Text {
  claim if succeeds { unclaimed.costs_only(old db, db, old tx.now, []) }

  parent = access.parent(db, tx)
  parent.check_is_child(db, setup.owner_id)
  id = tx.new_id()
  if db.chores.has((parent.family_id(), id)) { panic("a new id isn't in use") }
  first_turn = Turn { child: setup.owner_id, from: parent.this_week }
  save(edit db, parent, id, Chore { details: setup.details(), turns: [first_turn] })
  id
}

pub fn save(edit db: State, viewer: Viewer, id: Str, take changed: Chore) {
  claim identical(db, State { ..old db, chores: db.chores })
  claim db.chores.differs_only_at((old db).chores, (viewer.family_id(), id))
  claim identical(saved_chore(db, viewer.family_id(), id), some(old changed))

  db.chores.put((viewer.family_id(), id), Private(viewer.family_id(), changed))
}
