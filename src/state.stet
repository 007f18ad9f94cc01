// What the server saves, and the rules that every change to it has to follow.
import server/members
import server/private_rows { Private }
import server/saved_state
import server/store
import ../share/weeks { Week }
import ./chore { Chore }
import ./entry { Entry }
import ./household { Family, Person }
import ./proofs/rows
import ./rules

// Each row is private to a family, whose id is that of the parent who started it.
pub type State {
  pub families: store.Table<Text, Private<Family>> = store.Table(),  // by id

  // By account id.
  pub people: store.Table<Text, Private<Person>, store.InMemory, PersonIndexes> = store.Table(),

  pub chores: store.Table<(Text, Text), Private<Chore>> = store.Table(),  // by family and id

  // There's one key for each chore in each week, so no chore can be paid twice for a week.
  pub entries: Entries = store.Table(),
}

// The family and the chore's id.
pub type ChoreKey = (Text, Text)

// The family, the week and the chore's id.
pub type EntryKey = (Text, Week, Text)

pub type Entries = store.Table<EntryKey, Private<Entry>, store.InMemory, EntryIndexes>

pub State is store.Tables

pub data PersonIndexes { family: store.Index<Text> }

pub PersonIndexes is store.Indexes<Text, Private<Person>> {
  fn add_keys(edit self, _id: Text, stored: Private<Person>) { @family.add(stored.owner) }
}

// The ids of everyone in a family, including those who have moved out.
pub fn member_ids(db: State, family: Str) -> List<Text> {
  claim every id: Text { result.has(id) == (db.people.row(id)?.owner == family) }

  db.people.all_with_key(it => it.family, family).keys()
}

// `week` is in the same order as the keys. The prover can follow a range of pairs, but not a range
// of the keys themselves.
pub data EntryIndexes {
  unsettled: store.Index<Text>,  // by family
  week: store.Index<(Text, Week)>,
  challenged: store.Index<ChoreKey>,
}

pub EntryIndexes is store.Indexes<EntryKey, Private<Entry>> {
  fn add_keys(edit self, key: EntryKey, stored: Private<Entry>) {
    @week.add((key.0, key.1))
    if stored.read_for_index(@unsettled).earned() is none { @unsettled.add(stored.owner) }
    if stored.read_for_index(@challenged) is :claimed(it) and it.stage is :challenged(_) {
      @challenged.add((key.0, key.2))
    }
  }
}

// The keys of a family's entries in those weeks, including both, in order of week.
pub fn keys_between(
  entries: Entries,
  family: Str,
  first: Week,
  last: Week = Int.max_value(),
) -> List<EntryKey> {
  claim every key in result {
    key.0 == family and first <= key.1 <= last and entries.row(key) is not none
  }

  claim every key: EntryKey {
    if key.0 == family and first <= key.1 <= last and entries.row(key) is not none {
      result.has(key)
    }
  }

  entries.all_by(it => it.week).from((family, first)).through((family, last)).keys()
}

// The keys of a family's claims that nobody has settled, oldest first. Some may be out of time.
pub fn unsettled_keys(entries: Entries, family: Str) -> List<EntryKey> {
  // This index goes by a row's owner, and `rows.saved_entry` would go by its key.
  claim every key: EntryKey {
    if entries.row(key)?.read(private_rows.read_as(family)) is some(saved)
        and saved.earned() is none {
      result.has(key)
    }
  }

  entries.all_with_key(it => it.unsettled, family).keys()
}

// The weeks in which a chore's claim has been challenged, and its owner hasn't chosen.
pub fn challenged_weeks(entries: Entries, family: Str, chore_id: Str) -> List<Week> {
  claim every week: Week {
    saved = rows.saved_entry(entries, (family, week, chore_id))
    if saved is some(:claimed(it)) and it.stage is :challenged(_) { result.has(week) }
  }

  entries.all_with_key(it => it.challenged, (family, chore_id)).keys().map(key => key.1)
}

pub const database = saved_state.Database<State>.new()

// Whoever starts a family signs in with their email address. Children may not have one, so the
// people whom a parent adds get a username.
pub const store_options: saved_state.Options = saved_state.Options {
  members: members.Options { token_transport: :cookie, names: :custom },
}

pub State is saved_state.Stored {
  keeps_members = true
  keeps_jobs = true

  // This runs after every change, and nothing is saved if a rule is broken. Each is also proved for
  // every mutation. rules.stet says what each one tests, and state.tests breaks them on purpose.
  fn rules(before: State, after: State, edit tx: saved_state.Tx) {
    State { families, people, chores, entries } = after
    user = tx.user_id

    rows_stay_home = tx.keeps_rule(
      "a row is private to the family that it's saved under",
      families.all_changes(before.families, (id, _, row) => row?.owner == id)
        and entries.all_changes(
          before.entries,
          (key, _, row) => row is none or row?.owner == key.0,
        ),
    )
    proved require rows_stay_home

    parents_run_family = tx.keeps_rule(
      "only a parent changes the family or its people",
      families.all_changes(before.families, (id, _, _) => rules.may_run(before, user, id))
        and people.all_changes(before.people, (id, _, person) => {
          person is some(stored) and rules.may_save_person(before, user, id, stored.owner)
        }),
    )
    proved require parents_run_family

    roles_are_fixed = tx.keeps_rule(
      "nobody's family or role changes",
      people.all_changes(
        before.people,
        (_, old_row, new_row) => rules.keeps_place(old_row, new_row),
      ),
    )
    proved require roles_are_fixed

    parents_set_chores = tx.keeps_rule(
      "only a parent or a deal changes a chore",
      chores.all_changes(
        before.chores,
        (key, _, _) => rules.has_role(before, user, key.0, :parent)
          or rules.is_moved_by_deal(before, after, key),
      ),
    )
    proved require parents_set_chores

    children_have_chores = tx.keeps_rule(
      "a chore only goes to one of the family's children, who lives at home",
      chores.all_changes(
        before.chores,
        (key, _, _) => rules.goes_to_children(before, after, tx.now, key),
      ),
    )
    proved require children_have_chores

    owners_claim = tx.keeps_rule(
      "only a chore's owner claims for it, in time and up to its ceiling",
      entries.all_changes(before.entries, (key, old_row, new_row) => {
        old_row is not none or rules.may_hand_in(before, user, tx.now, key, new_row)
      }),
    )
    proved require owners_claim

    siblings_answer = tx.keeps_rule(
      "only a brother or sister answers a claim, in their own name",
      entries.all_changes(
        before.entries,
        (key, old_row, new_row) => rules.may_answer(before, user, key, old_row, new_row),
      ),
    )
    proved require siblings_answer

    answers_are_single = tx.keeps_rule(
      "nobody answers a claim twice",
      entries.all_changes(
        before.entries,
        (_, old_row, new_row) => rules.answers_once(old_row, new_row),
      ),
    )
    proved require answers_are_single

    answers_stand = tx.keeps_rule(
      "a claim's figure and its answers stand",
      entries.all_changes(
        before.entries,
        (key, old_row, new_row) => rules.stands(before, user, key, old_row, new_row),
      ),
    )
    proved require answers_stand

    everyone_has_a_say = tx.keeps_rule(
      "a claim is settled by just the acceptance that leaves no sibling still to accept",
      entries.all_changes(
        before.entries,
        (key, old_row, new_row) => rules.waits_for_siblings(before, key, old_row, new_row),
      ),
    )
    proved require everyone_has_a_say

    challenges_are_lower = tx.keeps_rule(
      "a challenge names a lower figure, for the weeks that a parent set",
      entries.all_changes(
        before.entries,
        (key, old_row, new_row) => rules.is_fair_challenge(before, key, old_row, new_row),
      ),
    )
    proved require challenges_are_lower

    challenges_are_dated = tx.keeps_rule(
      "a challenge is saved with the week that it's made in",
      entries.all_changes(
        before.entries,
        (key, old_row, new_row) => rules.is_dated(before, tx.now, key, old_row, new_row),
      ),
    )
    proved require challenges_are_dated

    owners_decide = tx.keeps_rule(
      "only its owner settles a challenged claim",
      entries.all_old_rows(before.entries, old_row => rules.may_decide(user, old_row)),
    )
    proved require owners_decide

    lapses_are_final = tx.keeps_rule(
      "a challenge that outlasts its last day is never decided",
      entries.all_changes(before.entries, (key, _, _) => not rules.has_lapsed(before, tx.now, key)),
    )
    proved require lapses_are_final

    silence_is_final = tx.keeps_rule(
      "an unchallenged claim that outlasts its last day never changes",
      entries.all_changes(before.entries, (key, _, _) => not rules.has_stood(before, tx.now, key)),
    )
    proved require silence_is_final

    owners_choose_first = tx.keeps_rule(
      "nobody claims for a chore while a challenge to it waits for their choice",
      entries.all_changes(before.entries, (key, old_row, new_row) => {
        old_row is not none or rules.has_chosen_first(before, tx.now, key, new_row)
      }),
    )
    proved require owners_choose_first

    deals_are_whole = tx.keeps_rule(
      "passing a chore on books its challenger, at their figure, for every agreed week",
      entries.all_changes(
        before.entries,
        (key, _, _) => rules.books_every_week(before, after, tx.now, key),
      ),
    )
    proved require deals_are_whole

    deals_are_agreed = tx.keeps_rule(
      "nobody is booked for a week that they didn't agree to",
      entries.all_changes(before.entries, (key, _, _) => rules.was_agreed(after, key)),
    )
    proved require deals_are_agreed

    deals_are_prompt = tx.keeps_rule(
      "a deal begins as soon as its weeks are free",
      entries.all_changes(
        before.entries,
        (key, _, _) => rules.begins_promptly(before, after, tx.now, key),
      ),
    )
    proved require deals_are_prompt

    work_is_safe = tx.keeps_rule(
      "once a week has begun, only the child who has it can claim it or give it up to a deal",
      entries.all_changes(before.entries, (key, old_row, _) => {
        old_row is not none or rules.may_fill(before, user, tx.now, key)
      }),
    )
    proved require work_is_safe

    deals_stand = tx.keeps_rule(
      "a deal is never changed",
      entries.all_old_rows(before.entries, old_row => not rules.is_deal(old_row)),
    )
    proved require deals_stand

    clock_turns_week = tx.keeps_rule(
      "only the clock changes which week it is",
      families.all_changes(
        before.families,
        (id, _, _) => rules.keeps_week(before, after, tx.now, id),
      ),
    )
    proved require clock_turns_week

    past_is_fixed = tx.keeps_rule(
      "a past week never changes hands",
      chores.all_changes(
        before.chores,
        (key, _, _) => rules.keeps_past(before, after, tx.now, key),
      ),
    )
    proved require past_is_fixed

    taken_weeks_stay = tx.keeps_rule(
      "a week that has a claim or a deal never changes hands",
      chores.all_changes(
        before.chores,
        (key, _, _) => rules.keeps_taken_weeks(before, after, tx.now, key),
      ),
    )
    proved require taken_weeks_stay

    descriptions_hold = tx.keeps_rule(
      "a chore keeps its name and description while it has a challenge or a deal",
      chores.all_changes(
        before.chores,
        (key, _, _) => rules.keeps_description(before, after, tx.now, key),
      ),
    )
    proved require descriptions_hold

    retiring_waits = tx.keeps_rule(
      "a chore is only retired once its claims and deals are played out",
      chores.all_changes(
        before.chores,
        (key, _, _) => rules.may_retire(before, after, tx.now, key),
      ),
    )
    proved require retiring_waits

    leaving_waits = tx.keeps_rule(
      "nobody moves out with a chore, a claim, a challenge or a deal unfinished",
      people.all_changes(
        before.people,
        (id, _, _) => rules.may_move_out(before, after, tx.now, id),
      ),
    )
    proved require leaving_waits

    chores_come_back_to_someone = tx.keeps_rule(
      "a retired chore doesn't come back to someone who has moved out",
      chores.all_changes(
        before.chores,
        (key, _, _) => rules.may_bring_back(before, after, tx.now, key),
      ),
    )
    proved require chores_come_back_to_someone

    founder_stays = tx.keeps_rule(
      "the parent who started the family is never moved out",
      people.all_changes(
        before.people,
        (id, _, row) => row?.owner != id or not rules.is_moving_out(before, after, id),
      ),
    )
    proved require founder_stays

    leavers_are_gone = tx.keeps_rule(
      "someone who has moved out changes nothing",
      not rules.has_left(before, user)
        or (families.all_changes(before.families, (_, _, _) => false)
          and people.all_changes(before.people, (_, _, _) => false)
          and chores.all_changes(before.chores, (_, _, _) => false)
          and entries.all_changes(before.entries, (_, _, _) => false)),
    )
    proved require leavers_are_gone
  }
}
