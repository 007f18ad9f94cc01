// Editing a chore, which may also hand it over.
part of chores

import calls { Edit }

export mutation update(
  edit db: State,
  edit tx: Tx,
  id: Text,
  asked: Question?,
  change: Edit<Setup>,
  start: Start = :this_week,
) -> Setup {
  claim if succeeds { unclaimed.costs_only(old db, db, old tx.now, told_by(asked)) }
  claim if succeeds and asked is some(question) and access.actor(old db, old tx) returns viewer {
    question.week() == viewer.this_week
      and is_handed_over(old db, db, viewer.family_id(), id, Turn {
        child: result.owner_id,
        from: question.named_by(start),
      })
  }

  claim if succeeds { keeps_turn_rules(old db, db, old tx.now) }
  claim if succeeds { keeps_description_rule(old db, db, old tx.now) }

  parent = access.parent(db, tx)
  var saved = parent.chore(db, id)
  setup = change.over(Setup.of(saved))
  if setup.details().description() != saved.details.description()
      and hold_on_challenger(db, parent, id) is some(hold) {
    fail calls.invalid(
      "{saved.details.title} has {hold}, so its name and what counts as done can't change yet."
    )
  }

  is_handover = setup.owner_id != saved.last_turn().child
  if is_handover and start is :this_week {
    parent.check_is_child(db, setup.owner_id)
    unclaimed.check_told(lost_by_handover(db, parent, id, setup.owner_id), told_by(asked))
  }

  after = if start is :next_week { some(parent.this_week) } else { none }
  turn = Turn {
    child: setup.owner_id,
    from: free_weeks.next_opening(db, parent, id, 1, after: after),
  }

  if asked is some(question) {
    if question.week() != parent.this_week {
      fail calls.invalid("The week that you were asked about has ended, so nothing was saved.")
    }

    if not is_handover {
      fail calls.invalid("This chore has already been given to them, so nothing was saved.")
    }

    if turn.from != question.named_by(start) {
      fail calls.invalid("That week now has a claim or a deal, so nothing was saved.")
    }
  }

  saved.details = setup.details()
  save(edit db, parent, id, saved)
  proof same_turns_keep_rules(old db, db, tx.now, parent.family_id(), id)
  if is_handover {
    give(edit db, parent, id, turn)
    proof handover_keeps_rules(old db, db, tx.now, parent.family_id(), id, turn)
  }

  proof editing_keeps_rule(old db, db, tx.now, parent, id)
  setup
}

fn told_by(asked: Question?) -> List<Unclaimed> {
  if asked is some(question) { [question.loss.week] } else { [] }
}

fn hold_on_challenger(db: State, parent: Viewer, id: Str) -> Str? {
  claim if result is none { holds_no_challenger(db, parent, id) }

  if not parent.choosers(db, id).is_empty() { return "a challenge waiting" }
  if parent.booked_weeks(db).any((slot, _) => slot.chore_id == id) {
    return "a deal that isn't over"
  }

  none
}
