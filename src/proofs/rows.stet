// A family's saved rows, as claims and proofs read them. None of this is compiled, so it gives the
// running code no way to look inside a row.
import server/private_rows
import ../chore { Chore }
import ../entry { Claim, Entry, Slot }
import ../household { Family, Person, Role }
import ../state { Entries, EntryKey, State }

// Each of these is none if there's no such row, or if it belongs to another family.

pub spec fn saved_family(db: State, family: Str) -> Family? {
  db.families.row(family)?.read(private_rows.read_as(family))
}

pub spec fn saved_person(db: State, family: Str, id: Str) -> Person? {
  db.people.row(id)?.read(private_rows.read_as(family))
}

pub spec fn saved_chore(db: State, family: Str, id: Str) -> Chore? {
  db.chores.row((family, id))?.read(private_rows.read_as(family))
}

// This is the entry as it was saved, even if its time has since run out.
pub spec fn saved_entry(entries: Entries, key: EntryKey) -> Entry? {
  entries.row(key)?.read(private_rows.read_as(key.0))
}

pub spec fn claim_at(db: State, key: EntryKey) -> Claim? {
  if saved_entry(db.entries, key) is some(:claimed(handed_in)) { handed_in } else { none }
}

// The claim that's saved for that slot in the user's family.
pub spec fn saved_claim(db: State, user: Str, slot: Slot) -> Claim? {
  family = try db.people.row(user)?.owner
  claim_at(db, (family, slot.week, slot.chore_id))
}

pub spec fn is_at_home(db: State, family: Str, id: Str, role: Role) -> Bool {
  saved_person(db, family, id) is some(person) and person.role == role and not person.has_left
}
