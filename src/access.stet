// Who may see and do what. Queries and mutations get their rows from a Viewer, and don't test the
// caller themselves. access/entries.stet has the ways in which it lists claims and deals.
part access/entries

import calls
import unicode
import server/backend { Now, Tx, User }
import server/private_rows { Reader }
import ../share/weeks { Week }
import ./chore { Chore }
import ./claimable
import ./entry { Claim, Slot }
import ./household { Family, Person, Role }
import ./proofs/rows { is_at_home, saved_person }
import ./state { State }

// Someone who is calling, with the right to read their own family's rows and no others.
pub check Viewer {
  reader: Reader,
  pub readonly id: Text,
  pub readonly person: Person,
  pub readonly family: Family,
  pub readonly this_week: Week,
}

// The viewer's fields are what's saved about them. Proofs use this, and needn't read `look_up`.
pub spec fn Viewer.is_from(self, db: State, id: Str, now: Moment) -> Bool {
  @id == id
    and identical(@reader, private_rows.read_as(@reader.owner))
    and identical(db.people.row(id)?.read(@reader), some(@person))
    and identical(db.families.row(@reader.owner)?.read(@reader), some(@family))
    and not @person.has_left
    and @this_week == @family.week_at(now)
}

pub fn viewer(db: State, user: User, now: Now) -> Viewer {
  claim if succeeds { db.people.get(user.id)?.owner == result.reader.owner }
  claim if succeeds { result.is_from(db, user.id, now) }

  look_up(db, user.id, now)
}

// The caller of a mutation, who is the user that `State.rules` sees.
pub fn actor(db: State, tx: Tx) -> Viewer {
  claim if succeeds { db.people.get(tx.user_id)?.owner == result.reader.owner }
  claim if succeeds { result.is_from(db, tx.user_id, tx.now) }

  look_up(db, tx.user_id, tx.now)
}

// The same, for a mutation that only a parent may call.
pub fn parent(db: State, tx: Tx) -> Viewer {
  claim if succeeds {
    result.is_from(db, tx.user_id, tx.now) and result.is_parent()
  }

  caller = actor(db, tx)
  caller.check_is_parent()
  caller
}

fn look_up(db: State, id: Str, now: Moment) -> Viewer {
  stored = db.people.get(id) else fail calls.forbidden("You aren't in a family.")
  reader = private_rows.read_as(stored.owner)
  person = stored.read(reader) else panic("a row's owner can read it")

  // Moving out also disables their account, but the rules' proofs can't see that.
  if person.has_left { fail calls.forbidden("You've moved out of this family.") }
  family = db.families.get(stored.owner)?.read(reader) else panic("a person's family is saved")
  Viewer { reader, id, person, family, this_week: family.week_at(now) }
}

pub fn Viewer.family_id(self) -> Str { @reader.owner }

pub fn Viewer.is_parent(self) -> Bool { @person.role is :parent }

pub fn Viewer.check_is_parent(self) {
  if not @is_parent() { fail calls.forbidden("Only a parent can do that.") }
}

// ## People

pub fn Viewer.relative(self, db: State, id: Str) -> Person {
  claim if succeeds { identical(saved_person(db, @family_id(), id), some(result)) }

  db.people.get(id)?.read(@reader) else fail calls.not_found("That person isn't in your family.")
}

pub fn Viewer.name_of(self, db: State, id: Str) -> Text { @relative(db, id).profile.name }

// Everyone in the family by id, with the children first, and then in order of name.
pub fn Viewer.relatives(self, db: State) -> Map<Text, Person> {
  var found = state.member_ids(db, @family_id()).map(id => (id, @relative(db, id)))
  found.sort_by(((_, person)) => (person.role is :parent, unicode.name_key(person.profile.name)))
  Map.of(found, entry => entry)
}

// The ids of the children who live at home.
pub fn Viewer.children_at_home(self, db: State) -> List<Text> {
  claim if succeeds { @lists_children(db, result) }

  state.member_ids(db, @family_id()).filter(id => {
    person = @relative(db, id)
    person.role is :child and not person.has_left
  })
}

pub spec fn Viewer.lists_children(self, db: State, ids: [Text]) -> Bool {
  every id: Text { ids.has(id) == is_at_home(db, @family_id(), id, :child) }
}

// Whether the viewer may set this person's password or move them out. Nobody may do that to the
// parent who started the family, so there's always one who can sign in.
pub fn Viewer.manages_account(self, id: Str) -> Bool {
  @is_parent() and id != @id and id != @family_id()
}

pub fn Viewer.managed_relative(self, db: State, id: Str) -> Person {
  found = @relative(db, id)
  if not @manages_account(id) { fail calls.forbidden("You can't do that to this account.") }
  found
}

pub fn Viewer.lives_with(self, db: State, id: Str) -> Bool {
  db.people.get(id)?.read(@reader)?.has_left == false
}

pub fn Viewer.check_is_child(self, db: State, id: Str) {
  found = db.people.get(id)?.read(@reader)
  if found?.role != :child { fail calls.invalid("Choose one of your children.") }
  if found?.has_left == true {
    fail calls.invalid("{@name_of(db, id)} has moved out. Give the chore to someone else.")
  }
}

// ## Chores

pub fn Viewer.chore(self, db: State, id: Str) -> Chore {
  claim succeeds == (db.chores.row((@family_id(), id))?.read(@reader) is not none)
  claim if succeeds {
    identical(db.chores.row((@family_id(), id))?.read(@reader), some(result))
  }

  db.chores.get((@family_id(), id))?.read(@reader)
    else fail calls.not_found("There's no such chore.")
}

// The family's chores by id, oldest first.
pub fn Viewer.chores(self, db: State) -> Map<Text, Chore> {
  claim every id: Text {
    if succeeds and db.chores.row((@family_id(), id)) is some(stored) {
      result.has(id) and identical(result.get(id), stored.read(@reader))
    }
  }

  Map.of(db.chores.all().under(@family_id()).keys(), ((_, id)) => (id, @chore(db, id)))
}

// ## Claims

// Returns why the viewer may not claim for this slot, or none if they may.
pub fn Viewer.hand_in_refusal(self, db: State, saved: Chore, slot: Slot) -> Str? {
  not_yours = "That isn't your chore in that week."
  match claimable.bar(db, self, saved, slot, @id) {
    some(:retired) => "That chore has been retired."
    some(:out_of_reach) => "You can only claim for this week or last week."
    some(:not_theirs) => not_yours
    _ if @is_parent() => not_yours  // No parent is given a chore, but a proof starts from any rows.
    some(:idle) => "That chore was retired then."
    some(:taken) if @entry(db, slot) is some(:deal(_)) => "That week's figure is fixed by a deal."
    some(:taken) => "That week has already been claimed."
    none => none
  }
}

pub type ClaimAction = answer | decide | withdraw

// Returns why the viewer may not do `action` to this claim, or none if they may. The board asks
// this too, so the page offers only what the server would allow.
pub fn Viewer.claim_refusal(self, handed_in: Claim, action: ClaimAction) -> Str? {
  // The rules in state.stet would all hold if everyone were refused, so these say who isn't.
  claim if action is :answer {
    (result is none)
      == (@person.role is :child and handed_in.child != @id and not handed_in.accepted_by.has(@id))
  }

  claim if action is :decide { (result is none) == (handed_in.child == @id) }

  if action is :answer and handed_in.accepted_by.has(@id) {
    return "You've already accepted this claim."
  }

  claim_rules(action, @person.role, is_theirs: handed_in.child == @id)
}

// The first row that matches wins.
table claim_rules(action: ClaimAction, role: Role, is_theirs: Bool) -> Str? {
  :answer   | :parent | _     => "Only a brother or sister can answer a claim."
  :answer   | :child  | true  => "You can't answer your own claim."
  :decide   | _       | false => "Only the claim's owner can decide that."
  :withdraw | :child  | false => "That isn't your claim."
  _         | _       | _     => none
}

// Returns the claim if the viewer may do `action` to it.
pub fn Viewer.claim_to(self, action: ClaimAction, db: State, slot: Slot) -> Claim {
  some(:claimed(handed_in)) =
    @entry(db, slot) else fail calls.not_found("That claim has been withdrawn.")
  if @claim_refusal(handed_in, action) is some(reason) { fail calls.forbidden(reason) }
  handed_in
}
