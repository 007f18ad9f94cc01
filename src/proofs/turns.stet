// What handing a chore over does, and why a change to a chore keeps the rules about its turns. None
// of this is compiled.
part of chores

import ../rules
import ./rows { is_at_home, saved_chore, saved_family, saved_person }

// The turn's child has the chore from its first week, and in each later one that was free. No other
// week has changed hands, and no other chore has changed.
pub spec fn is_handed_over(before: State, after: State, family: Str, id: Str, turn: Turn) -> Bool {
  earlier = saved_chore(before, family, id) else return false
  later = saved_chore(after, family, id) else return false
  after.chores.differs_only_at(before.chores, (family, id))
    and is_at_home(before, family, turn.child, :child)
    and later.is_retired == earlier.is_retired
    and later.turns.get(earlier.turns.size) == turn
    and later.last_turn().child == turn.child
    and later.adds_turns_to(earlier, turn.from)
    and every week: Week {
      is_free = before.entries.row((family, week, id)) is none
      is_theirs = week == turn.from or (week > turn.from and is_free)
      later.owner_in(week) == if is_theirs { some(turn.child) } else { earlier.owner_in(week) }
    }
}

pub spec fn has_only_new_turns(before: State, after: State, family: Str, id: Str) -> Bool {
  saved_chore(before, family, id) is some(earlier)
    and saved_chore(after, family, id) is some(later)
    and later.has_all_but_turns_of(earlier)
}

pub spec fn has_changed(before: State, after: State, key: state.ChoreKey) -> Bool {
  not identical(after.chores.row(key), before.chores.row(key))
}

// This and the other proofs' `keeps_` functions repeat a few of `State.rules`, so that a mutation
// can claim them and the proof for the whole server only has to quote that. Each call needs its own
// `returns`, since a rule is running code, which might panic.
pub spec fn keeps_turn_rules(before: State, after: State, time: Moment) -> Bool {
  every key: state.ChoreKey {
    if has_changed(before, after, key) {
      (if rules.goes_to_children(before, after, time, key) returns is_kept { is_kept })
        and (if rules.keeps_past(before, after, time, key) returns is_kept { is_kept })
        and (if rules.keeps_taken_weeks(before, after, time, key) returns is_kept { is_kept })
    }
  }
}

pub proof fn handover_keeps_rules(
  before: State,
  after: State,
  time: Moment,
  family: Text,
  id: Text,
  turn: Turn,
) {
  require is_handed_over(before, after, family, id, turn)
  require before.entries.row((family, turn.from, id)) is none
  require saved_family(before, family) is some(home) and turn.from >= home.week_at(time)
  claim keeps_turn_rules(before, after, time)

  // These repeat the claim for the one chore that changed, since the prover needs them singly.
  prove if rules.goes_to_children(before, after, time, (family, id)) returns is_kept { is_kept }
  prove if rules.keeps_past(before, after, time, (family, id)) returns is_kept { is_kept }
}

proof fn same_turns_keep_rules(before: State, after: State, time: Moment, family: Text, id: Text) {
  require after.chores.differs_only_at(before.chores, (family, id))
  require before.families.row(family) is not none
  require saved_chore(before, family, id) is some(earlier)
    and saved_chore(after, family, id) is some(later)
    and identical(later.turns, earlier.turns)
  claim keeps_turn_rules(before, after, time)
}
