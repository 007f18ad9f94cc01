// What the server saves, and the rules that every change to it has to follow.
import server/members
import server/private_rows { Private }
import server/saved_state
import server/store
import ./chore { Chore }
import ./household { Family, Person }
import ./rules

// Each row is private to a family, whose id is that of the parent who started it.
pub type State {
  pub families: store.Table<Text, Private<Family>> = store.Table(),  // by id

  // By account id.
  pub people: store.Table<Text, Private<Person>, store.InMemory, PersonIndexes> = store.Table(),

  pub chores: store.Table<(Text, Text), Private<Chore>> = store.Table(),  // by family and id
}

pub State is store.Tables

pub data PersonIndexes { family: store.Index<Text> }

pub PersonIndexes is store.Indexes<Text, Private<Person>> {
  fn add_keys(edit self, _id: Text, stored: Private<Person>) { @family.add(stored.owner) }
}

pub const database = saved_state.Database<State>.new()

// Whoever starts a family signs in with an email address that they've shown is theirs. Children may
// not have one, so the people whom a parent adds get a username.
pub const store_options: saved_state.Options = saved_state.Options {
  members: members.Options { token_transport: :cookie, names: :custom },
}

pub State is saved_state.Stored {
  keeps_members = true
  keeps_jobs = true

  // This runs after every change, and nothing is saved if a rule is broken. Each is also proved for
  // every mutation. rules.stet says what each one tests, and state.tests breaks them on purpose.
  fn rules(before: State, after: State, edit tx: saved_state.Tx) {
    State { families, people, chores } = after
    user = tx.user_id

    parents_run_family = tx.keeps_rule(
      "only a parent changes the family or its people",
      families.all_changes(before.families, (id, _, _) => rules.may_run(before, user, id))
        and people.all_changes(before.people, (id, _, person) => {
          person is some(stored) and rules.may_save_person(before, user, id, stored.owner)
        }),
    )
    proved require parents_run_family

    roles_are_fixed = tx.keeps_rule(
      "nobody's family or role changes",
      people.all_changes(before.people, (_, was, now) => rules.keeps_place(was, now)),
    )
    proved require roles_are_fixed

    parents_set_chores = tx.keeps_rule(
      "only a parent changes a chore",
      chores.all_changes(
        before.chores,
        (key, _, _) => rules.has_role(before, user, key.0, :parent),
      ),
    )
    proved require parents_set_chores

    children_have_chores = tx.keeps_rule(
      "a chore only goes to one of the family's children",
      chores.all_changes(
        before.chores,
        (key, was, now) => rules.goes_to_child(before, key.0, was, now),
      ),
    )
    proved require children_have_chores
  }
}
