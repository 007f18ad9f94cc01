// Why handing in a claim keeps the rule about choosing first. None of this is compiled.
part of claims

import ../../share/weeks { Week }
import ../rules

spec fn keeps_choosing_rule(before: State, after: State, time: Moment) -> Bool {
  every key: state.EntryKey {
    if before.entries.row(key) is none
        and rules.has_chosen_first(before, time, key, after.entries.row(key)) returns is_kept {
      is_kept
    }
  }
}

proof fn claiming_keeps_rule(
  before: State,
  after: State,
  time: Moment,
  child: Viewer,
  slot: Slot,
  handed_in: Claim,
) {
  require child.is_from(before, handed_in.child, time)
  require every week: Week {
    if child.entry(before, Slot { ..slot, week }) is some(:claimed(it))
        and it.stage is :challenged(_) {
      it.child != child.id
    }
  }

  require after.entries.differs_only_at(before.entries, child.key_of(slot))
  require identical(after.entries.row(child.key_of(slot)), some(child.row_for(handed_in)))
  claim keeps_choosing_rule(before, after, time)
}
