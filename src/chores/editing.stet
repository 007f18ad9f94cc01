// Editing a chore, which may also hand it over.
part of chores

import calls { Edit }

// `asked` is what `cost_of_handover` had the page ask, if anything, and `start` is the answer.
export mutation update(
  edit db: State,
  edit tx: Tx,
  id: Text,
  asked: HandoverQuestion?,
  change: Edit<Setup>,
  start: Start = :this_week,
) -> Setup {
  claim if succeeds {
    unclaimed.costs_only(old db, db, old tx.now, weeks_named_in(asked))
  }

  claim if succeeds and asked is some(question) and access.actor(old db, old tx) returns viewer {
    question.week() == viewer.this_week
      and is_handed_over(old db, db, viewer.family_id(), id, Turn {
        child: result.owner_id,
        from: question.named_by(start),
      })
  }

  claim if succeeds { keeps_turn_rules(old db, db, old tx.now) }
  claim if succeeds { keeps_description_rule(old db, db, old tx.now) }

  parent = access.parent(db, tx)
  var saved = parent.chore(db, id)

  // An edit can be wrong in several ways at once, so the order of these decides the reason given.
  setup = change.over(Setup.of(saved))
  check_description(db, parent, id, saved.details, setup.details())
  plan = plan_handover(db, parent, id, saved, setup.owner_id, start)
  check_answer(asked, start, plan, parent.this_week)

  saved.details = setup.details()
  save(edit db, parent, id, saved)
  proof same_turns_keep_rules(old db, db, tx.now, parent.family_id(), id)
  if plan?.turn is some(turn) {
    give(edit db, parent, id, turn)
    proof handover_keeps_rules(old db, db, tx.now, parent.family_id(), id, turn)
  }

  proof editing_keeps_rule(old db, db, tx.now, parent, id)
  setup
}

// A challenger is held only to the chore as it was described to them.
fn check_description(db: State, parent: Viewer, id: Str, saved: Details, edited: Details) {
  if edited.description() == saved.description() { return }
  if hold_on_challenger(db, parent, id) is some(hold) {
    fail calls.invalid(
      "{saved.title} has {hold}, so its name and what counts as done can't change yet."
    )
  }
}

fn hold_on_challenger(db: State, parent: Viewer, id: Str) -> Str? {
  claim if result is none { holds_no_challenger(db, parent, id) }

  if not parent.choosers(db, id).is_empty() { return "a challenge waiting" }
  if parent.booked_weeks(db).any((slot, _) => slot.chore_id == id) {
    return "a deal that isn't over"
  }

  none
}
