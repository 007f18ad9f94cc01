// These tests break each rule in `State.rules` on purpose. The mutations never do, so nothing else
// would notice if a rule were weakened or removed.
import ./entry { Challenge, Claim, Stage }
import ./household { Role }

// Mom's children are Ann, Bo and Cy, and Ann does the dishes. Next door, Pat's child is Zed.
fn two_families() -> State {
  var db = State {}
  for parent in ["mom", "pat"] {
    put_family(edit db, parent, "Family")
    put_person(edit db, parent, :parent, family: parent)
  }

  for child in ["ann", "bo", "cy"] { put_person(edit db, child, :child) }
  put_person(edit db, "zed", :child, family: "pat")
  put_dishes(edit db, dishes())
  db
}

// Ann has had the dishes since week -5, and then come these turns.
fn dishes(turns: [(Text, Week)] = []) -> Chore {
  Chore {
    details: chore.Details {
      title: "Dishes",
      kind: :dishes,
      note: "",
      ceiling: 90,
      deal_length: 2,
    },
    turns: [chore.Turn { child: "ann", from: -5 }]
      + turns.map(((child, from)) => chore.Turn { child, from }),
  }
}

fn put_dishes(edit db: State, saved: Chore) {
  db.chores.put(("mom", "dishes"), Private("mom", saved))
}

fn put_family(edit db: State, id: Str, name: household.Name, zone: household.ZoneName = "UTC") {
  db.families.put(id, Private(id, Family { name, zone }))
}

fn put_person(edit db: State, id: Str, role: Role, family: Str = "mom", has_left: Bool = false) {
  db.people.put(id, Private(family, Person {
    profile: household.Profile { name: "Someone", color: :blue },
    role,
    has_left,
  }))
}

// These tests run in week 0, unless they pass another to `broken`.
fn put_entry(edit db: State, saved: Entry, week: Week = 0) {
  db.entries.put(("mom", week, "dishes"), Private("mom", saved))
}

fn anns_claim(
  stage: Stage,
  minutes: chore.Minutes = 40,
  made_in: Week? = 0,
  accepted_by: List<Text> = [],
) -> Entry {
  :claimed(Claim { child: "ann", minutes, note: "", stage, made_in, accepted_by })
}

fn offer(by: Str = "bo", minutes: chore.Minutes = 30, weeks: chore.DealLength = 2) -> Challenge {
  Challenge { by, minutes, weeks, made_in: 0 }
}

fn with_claim(stage: Stage, accepted_by: List<Text> = []) -> State {
  var db = two_families()
  put_claim(edit db, stage, accepted_by)
  db
}

fn put_claim(edit db: State, stage: Stage, accepted_by: List<Text>) {
  put_entry(edit db, anns_claim(stage, accepted_by: accepted_by))
}

// Returns the name of the first rule that `user` would break by this edit, or "" if there's none.
fn broken(before: State, user: Str, make_edit: fn(edit State), week: Week = 0) -> Text {
  broken_at(Moment.epoch() + 168h * week, before, user, make_edit)
}

fn broken_at(time: Moment, before: State, user: Str, make_edit: fn(edit State)) -> Text {
  var after = copy before, tx = saved_state.fake_tx(user, time)
  make_edit(edit after)
  saved_state.run_rules(before, after, edit tx)
  "{tx.broken_rule?.text() else ""}"
}

test "only a parent changes the family or its people" {
  (start, rule) = (two_families(), "only a parent changes the family or its people")
  expect broken(start, "mom", db => put_family(edit db, "mom", "Renamed")) == ""
  expect broken(start, "mom", db => put_person(edit db, "di", :child)) == ""

  other = each("ann", "pat", "di", "")
  expect broken(start, other, db => put_family(edit db, "mom", "Renamed")) == rule
  expect broken(start, other, db => put_person(edit db, "di", :child)) == rule
}

test "nobody's family or role changes" {
  (start, rule) = (two_families(), "nobody's family or role changes")
  expect broken(start, "mom", db => put_person(edit db, "ann", :parent)) == rule
  expect broken(start, "pat", db => put_person(edit db, "ann", :child, family: "pat")) == rule
  expect broken(start, "mom", db => db.people.remove("ann")) != ""
}

test "only a parent or a deal changes a chore" {
  (start, rule) = (two_families(), "only a parent or a deal changes a chore")
  to_bo = dishes(turns: [("bo", 0)])
  expect broken(start, "mom", db => put_dishes(edit db, to_bo)) == ""
  expect broken(start, each("ann", "bo", "pat"), db => put_dishes(edit db, to_bo)) == rule
}

test "a chore only goes to one of the family's children" {
  (start, rule) =
    (two_families(), "a chore only goes to one of the family's children, who lives at home")
  other: Text = each("mom", "zed", "di")
  expect broken(start, "mom", db => put_dishes(edit db, dishes(turns: [(other, 0)]))) == rule
  expect broken(start, "mom", db => put_dishes(edit db, dishes(turns: [(other, 3), ("ann", 4)])))
    == rule
  expect broken(start, "mom", db => db.chores.remove(("mom", "dishes"))) == rule
}

test "only the clock changes which week it is" {
  (monday, rule) = (weeks.monday(1).start_of_day(), "only the clock changes which week it is")
  (hours, zone, outcome) = each(
    (9, household.ZoneName("Pacific/Honolulu"), rule),
    (10, "Pacific/Honolulu", ""),
    (-9, "Asia/Tokyo", rule),
    (-10, "Asia/Tokyo", ""),
  )

  expect broken_at(
    monday + 1h * hours,
    two_families(),
    "mom",
    db => put_family(edit db, "mom", "Family", zone: zone),
  ) == outcome
}

test "a past week never changes hands" {
  (start, rule) = (two_families(), "a past week never changes hands")
  expect broken(start, "mom", db => put_dishes(edit db, dishes(turns: [("bo", -1)]))) == rule

  rewritten = each(chore.Turn { child: "bo", from: -5 }, chore.Turn { child: "ann", from: 0 })
  expect broken(start, "mom", db => put_dishes(edit db, Chore { ..dishes(), turns: [rewritten] }))
    == rule

  // Nor is a new chore set up in the past.
  (from, outcome) = each((0, ""), (-1, rule))
  trash = Chore { ..dishes(), turns: [chore.Turn { child: "bo", from }] }
  expect broken(start, "mom", db => db.chores.put(("mom", "trash"), Private("mom", trash)))
    == outcome
}

test "a week that has a claim or a deal never changes hands" {
  rule = "a week that has a claim or a deal never changes hands"
  claimed = with_claim(each(Stage.open, :accepted("bo")))
  expect broken(claimed, "mom", db => put_dishes(edit db, dishes(turns: [("cy", 1)]))) == ""
  expect broken(claimed, "mom", db => put_dishes(edit db, dishes(turns: [("cy", 0)]))) == rule

  var passed = two_families()
  pass_to_bo(edit passed)
  (from, outcome) = each((1, rule), (2, rule), (3, ""))
  expect broken(passed, "mom", db => put_dishes(edit db, dishes(turns: [("bo", 1), ("cy", from)])))
    == outcome
}

test "only a chore's owner claims for it, in time and up to its ceiling" {
  (start, rule) =
    (two_families(), "only a chore's owner claims for it, in time and up to its ceiling")
  expect broken(
    start,
    "ann",
    db => put_entry(edit db, anns_claim(:open, minutes: 90), week: each(-1, 0)),
  ) == ""

  bos_claim = Entry.claimed(Claim { child: "bo", minutes: 40, note: "", made_in: 0 })
  expect broken(start, each("ann", "bo"), db => put_entry(edit db, bos_claim)) == rule
  expect broken(start, each("bo", "mom"), db => put_entry(edit db, anns_claim(:open))) == rule
  expect broken(start, "ann", db => put_entry(edit db, anns_claim(:open), week: each(-2, 1)))
    == rule
  expect broken(start, "ann", db => put_entry(edit db, anns_claim(:open, minutes: 91))) == rule
  expect broken(start, "ann", db => put_entry(edit db, anns_claim(:accepted("bo")))) == rule
  expect broken(start, "ann", db => put_entry(edit db, anns_claim(:stood))) == rule
  expect broken(start, "ann", db => put_claim(edit db, :open, ["bo"])) == rule

  // An earlier date would cut short the time to answer it.
  misdated = anns_claim(:open, made_in: each(some(-1), some(1), none))
  expect broken(start, "ann", db => put_entry(edit db, misdated)) == rule

  var retired = copy start
  put_dishes(edit retired, Chore { ..dishes(), is_retired: true })
  expect broken(retired, "ann", db => put_entry(edit db, anns_claim(:open))) == rule
  put_dishes(edit retired, dishes().retired(-2).brought_back(0))
  expect broken(retired, "ann", db => put_entry(edit db, anns_claim(:open), week: -1)) == rule
}

test "only a brother or sister answers a claim, in their own name" {
  (start, rule) = (with_claim(:open), "only a brother or sister answers a claim, in their own name")
  expect broken(start, "bo", db => put_claim(edit db, :open, ["bo"])) == ""
  expect broken(start, "cy", db => put_claim(edit db, :open, ["bo"])) == rule
  expect broken(start, "cy", db => put_claim(edit db, :accepted("cy"), ["bo", "cy"])) == rule

  other = each("ann", "mom", "zed")
  expect broken(start, other, db => put_claim(edit db, :open, [other])) == rule
  expect broken(start, other, db => put_entry(edit db, anns_claim(:accepted(other)))) == rule
  expect broken(start, other, db => put_entry(edit db, anns_claim(:challenged(offer(by: other)))))
    == rule
  expect broken(start, "cy", db => put_entry(edit db, anns_claim(:challenged(offer(by: "bo")))))
    == rule
  expect broken(start, each("ann", "cy"), db => put_entry(edit db, anns_claim(:accepted("bo"))))
    == rule
}

test "nobody answers a claim twice" {
  (start, rule) = (with_claim(:open, accepted_by: ["bo"]), "nobody answers a claim twice")
  expect broken(start, "cy", db => put_claim(edit db, :challenged(offer(by: "cy")), ["bo"])) == ""
  expect broken(start, "bo", db => put_claim(edit db, :challenged(offer()), ["bo"])) == rule
  expect broken(start, "bo", db => put_claim(edit db, :open, ["bo", "bo"])) == rule
}

test "a claim is settled by just the acceptance that leaves no sibling still to accept" {
  rule = "a claim is settled by just the acceptance that leaves no sibling still to accept"
  expect broken(with_claim(:open), "bo", db => put_claim(edit db, :accepted("bo"), ["bo"])) == rule

  var start = with_claim(:open, accepted_by: ["bo"])
  expect broken(start, "cy", db => put_claim(edit db, :accepted("cy"), ["bo", "cy"])) == ""
  expect broken(start, "cy", db => put_claim(edit db, :open, ["bo", "cy"])) == rule

  // A child who came later has a say too, unless they've moved out.
  has_left = each(false, true)
  put_person(edit start, "di", :child, has_left: has_left)
  expect broken(start, "cy", db => put_claim(edit db, :accepted("cy"), ["bo", "cy"]))
    == if has_left { "" } else { rule }

  // With nobody left to answer, it still takes an acceptance.
  for child in ["cy", "di"] { move_out(edit start, child) }
  expect broken(start, "bo", db => put_claim(edit db, :accepted("bo"), ["bo"])) == rule
}

test "an acceptance is never taken back, or added once it's too late" {
  rule = "a claim's figure and its answers stand"
  start = with_claim(:open, accepted_by: ["bo"])
  expect broken(start, each("ann", "mom"), db => db.entries.remove(("mom", 0, "dishes"))) == rule
  expect broken(start, "bo", db => put_claim(edit db, :open, [])) == rule
  expect broken(start, "cy", db => put_claim(edit db, :open, ["cy"])) == rule
  expect broken(start, "cy", db => put_claim(edit db, :challenged(offer(by: "cy")), [])) == rule

  closed = each(Stage.accepted("bo"), :challenged(offer()))
  expect broken(with_claim(closed), "cy", db => put_claim(edit db, closed, ["cy"])) == rule
}

test "a claim's figure and its answers stand" {
  (open, accepted) = (with_claim(:open), with_claim(:accepted("bo")))
  key: EntryKey = ("mom", 0, "dishes")
  rule = "a claim's figure and its answers stand"
  expect broken(open, each("ann", "mom"), db => db.entries.remove(key)) == ""

  expect broken(open, each("bo", "pat"), db => db.entries.remove(key)) == rule
  expect broken(open, "bo", db => put_entry(edit db, anns_claim(:accepted("bo"), minutes: 5)))
    == rule
  for changed in [anns_claim(:stood), anns_claim(:open, made_in: -2)] {
    expect broken(open, "ann", db => put_entry(edit db, changed)) == rule
  }

  expect broken(accepted, "mom", db => db.entries.remove(key)) == rule
  expect broken(accepted, "bo", db => put_entry(edit db, anns_claim(:open))) == rule
  expect broken(accepted, "cy", db => put_entry(edit db, anns_claim(:accepted("cy")))) == rule
}

test "only the first challenge stands, and a challenger can't back out" {
  (start, rule) = (with_claim(:challenged(offer())), "a claim's figure and its answers stand")
  expect broken(start, "cy", db => put_entry(edit db, anns_claim(:challenged(offer(by: "cy")))))
    == rule

  retreat = each(
    Stage.open,
    :accepted("bo"),
    :challenged(offer(minutes: 39)),
    :lowered(offer(minutes: 39)),
    :lapsed(offer()),
  )
  expect broken(start, "bo", db => put_entry(edit db, anns_claim(retreat))) == rule
  expect broken(start, each("ann", "mom"), db => db.entries.remove(("mom", 0, "dishes"))) == rule
}

test "a challenge names a lower figure, for the weeks that a parent set" {
  (start, rule) =
    (with_claim(:open), "a challenge names a lower figure, for the weeks that a parent set")
  expect broken(start, "bo", db => put_entry(edit db, anns_claim(:challenged(offer(minutes: 39)))))
    == ""

  unfair = each(offer(minutes: 40), offer(weeks: 1))
  expect broken(start, "bo", db => put_entry(edit db, anns_claim(:challenged(unfair)))) == rule
}

test "a challenge is saved with the week that it's made in" {
  misdated = Challenge { ..offer(), made_in: each(some(-1), some(1), none) }
  expect broken(
    with_claim(:open),
    "bo",
    db => put_entry(edit db, anns_claim(:challenged(misdated))),
  ) == "a challenge is saved with the week that it's made in"
}

test "only its owner settles a challenged claim" {
  (start, lowered) = (with_claim(:challenged(offer())), anns_claim(:lowered(offer())))
  expect broken(start, "ann", db => put_entry(edit db, lowered)) == ""
  expect broken(start, each("bo", "mom"), db => put_entry(edit db, lowered))
    == "only its owner settles a challenged claim"
}

test "a challenge that outlasts its last day is never decided" {
  rule = "a challenge that outlasts its last day is never decided"

  // One that was saved with no date counts as made in its claim's week.
  (made_in, last_week) = each((some(0), 1), (some(3), 4), (none, 1))
  challenge = Challenge { ..offer(), made_in }
  (start, lowered) = (with_claim(:challenged(challenge)), anns_claim(:lowered(challenge)))
  expect broken(start, "ann", db => put_entry(edit db, lowered), week: last_week) == ""
  expect broken(start, "ann", db => put_entry(edit db, lowered), week: last_week + 1) == rule

  waiting = with_claim(:challenged(offer()))
  expect broken(waiting, "ann", db => pass_to_bo(edit db, from: 2), week: 2) == rule
}

test "an unchallenged claim that outlasts its last day never changes" {
  rule = "an unchallenged claim that outlasts its last day never changes"

  // One that was saved with no date counts as handed in during the week after its own.
  (made_in, last_week) = each((some(0), 1), (some(1), 2), (none, 2))
  var start = two_families()
  put_entry(edit start, anns_claim(:open, made_in: made_in))
  (week, outcome) = each((last_week, ""), (last_week + 1, rule))
  challenged = anns_claim(:challenged(Challenge { ..offer(), made_in: week }), made_in: made_in)
  expect broken(start, "bo", db => put_entry(edit db, challenged), week: week) == outcome
  expect broken(start, "mom", db => db.entries.remove(("mom", 0, "dishes")), week: week) == outcome
}

test "nobody claims for a chore while a challenge to it waits for their choice" {
  rule = "nobody claims for a chore while a challenge to it waits for their choice"
  var start = with_claim(:challenged(offer()))
  (this_week, week, outcome) = each((0, -1, rule), (1, 1, rule), (2, 1, ""))
  expect broken(
    start,
    "ann",
    db => put_entry(edit db, anns_claim(:open, made_in: this_week), week: week),
    week: this_week,
  ) == outcome

  put_dishes(edit start, dishes(turns: [("cy", 1)]))
  cys_claim = Entry.claimed(Claim { child: "cy", minutes: 40, note: "", made_in: 1 })
  expect broken(start, "cy", db => put_entry(edit db, cys_claim, week: 1), week: 1) == ""
}

// Passes Ann's dishes to Bo, who offered 30 minutes for 2 weeks, and books him for `booked` weeks.
fn pass_to_bo(edit db: State, from: Week = 1, booked: Int = 2, paid: Challenge = offer()) {
  put_entry(edit db, anns_claim(:passed(offer(), from)))
  for index in 0..booked {
    put_entry(
      edit db,
      :deal(entry.DealWeek { challenge: paid, claim_week: 0, number: index + 1 }),
      week: from + index,
    )
  }

  put_dishes(edit db, dishes(turns: [(paid.by, from)]))
}

test "a deal pays the challenger's figure for exactly the agreed weeks" {
  start = with_claim(:challenged(offer()))
  rule = "passing a chore on books its challenger, at their figure, for every agreed week"
  expect broken(start, "ann", db => pass_to_bo(edit db)) == ""
  expect broken(start, "ann", db => pass_to_bo(edit db, booked: 1)) == rule
  expect broken(start, "ann", db => pass_to_bo(edit db, booked: 3))
    == "nobody is booked for a week that they didn't agree to"
  expect broken(
    start,
    "ann",
    db => pass_to_bo(edit db, paid: each(offer(minutes: 29), offer(by: "cy"))),
  ) == rule
  expect broken(start, "ann", db => pass_to_bo(edit db, from: -3)) == rule
}

test "a deal begins as soon as its weeks are free" {
  rule = "a deal begins as soon as its weeks are free"
  var start = with_claim(:challenged(offer()))
  expect broken(start, "ann", db => pass_to_bo(edit db, from: each(2, 53))) == rule

  // This leaves week 1 free, which is too short for Bo's two weeks.
  put_entry(edit start, anns_claim(:open), week: 2)
  expect broken(start, "ann", db => pass_to_bo(edit db, from: 3)) == ""
  expect broken(start, "ann", db => pass_to_bo(edit db, from: 4)) == rule
}

test "a deal begins in the week under way just if that's the week of whoever passes it on" {
  rule = "once a week has begun, only the child who has it can claim it or give it up to a deal"
  too_late = "a deal begins as soon as its weeks are free"
  (owner, from, outcome) = each(
    ("ann", 1, ""),
    ("ann", 2, too_late),
    ("bo", 1, rule),
    ("cy", 1, rule),
    ("cy", 2, ""),
    ("cy", 3, too_late),
  )

  var start = with_claim(:challenged(offer()))
  put_dishes(edit start, dishes(turns: [(owner, 1)]))
  expect broken(start, "ann", db => {
    pass_to_bo(edit db, from: from)
    put_dishes(edit db, dishes(turns: [(owner, 1), ("bo", from)]))
  }, week: 1) == outcome
}

test "a deal is never changed" {
  var start = two_families()
  pass_to_bo(edit start)
  key: EntryKey = ("mom", 2, "dishes")
  expect broken(start, each("bo", "mom"), db => db.entries.remove(key)) == "a deal is never changed"
  expect broken(start, "ann", db => put_entry(edit db, anns_claim(:open), week: 2))
    == "a deal is never changed"
}

test "passing a chore on gives it to the challenger" {
  start = with_claim(:challenged(offer()))
  expect broken(start, "ann", db => {
    pass_to_bo(edit db)
    put_dishes(edit db, dishes())
  }) == "passing a chore on books its challenger, at their figure, for every agreed week"
}

test "a handover that was already planned doesn't take the chore from a challenger" {
  var start = with_claim(:challenged(offer()))
  planned =
    each(dishes(turns: [("bo", 1), ("cy", 2), ("bo", 3)]), dishes(turns: [("bo", 1), ("cy", 3)]))
  put_dishes(edit start, planned)
  expect broken(start, "ann", db => {
    pass_to_bo(edit db)
    put_dishes(edit db, planned)
  }) == "passing a chore on books its challenger, at their figure, for every agreed week"
}

test "a deal moves the chore to nobody but its challenger, and changes nothing else about it" {
  start = with_claim(:challenged(offer()))
  var longer = dishes(turns: [("bo", 1)])
  longer.details.deal_length = 12
  changed = each(
    longer,
    Chore { ..dishes(turns: [("bo", 1)]), is_retired: true },
    Chore { ..dishes(turns: [("bo", 1)]), idle_week: -1 },
    dishes(turns: [("bo", 1), ("ann", 2), ("bo", 3)]),
    dishes(turns: [("bo", 1), ("cy", 5), ("bo", 6)]),
    dishes(turns: [("bo", 1), ("ann", 3)]),
  )

  expect broken(start, "ann", db => {
    pass_to_bo(edit db)
    put_dishes(edit db, changed)
  }) == "only a parent or a deal changes a chore"
}

test "a row is private to the family that it's saved under" {
  (start, rule) = (two_families(), "a row is private to the family that it's saved under")
  expect broken(
    start,
    "ann",
    db => db.entries.put(("mom", 0, "dishes"), Private("pat", anns_claim(:open))),
  ) == rule
  expect broken(start, "mom", db => db.families.put("mom", Private("pat", Family {
    name: "Ours",
    zone: "UTC",
  }))) == rule
}

test "a chore keeps its name and description while it has a challenge or a deal" {
  rule = "a chore keeps its name and description while it has a challenge or a deal"
  was = dishes().details
  details =
    each(chore.Details { ..was, title: "Whole house" }, chore.Details { ..was, note: "Every room" })
  (changed, week) = (Chore { ..dishes(), details }, each(0..=3))
  free = with_claim(each(Stage.open, :accepted("bo"), :lowered(offer())))
  expect broken(free, "mom", db => put_dishes(edit db, changed), week: week) == ""
  expect broken(
    with_claim(:challenged(offer())),
    "mom",
    db => put_dishes(edit db, changed),
    week: week,
  ) == if week <= 1 { rule } else { "" }

  var passed = two_families()
  pass_to_bo(edit passed)
  with_bo = Chore { ..dishes(turns: [("bo", 1)]), details }
  expect broken(passed, "mom", db => put_dishes(edit db, with_bo), week: week)
    == if week <= 2 { rule } else { "" }
}

fn retire(edit db: State, turns: [(Text, Week)] = []) {
  put_dishes(edit db, Chore { ..dishes(turns: turns), is_retired: true })
}

test "a chore is only retired once its claims and deals are played out" {
  rule = "a chore is only retired once its claims and deals are played out"
  week = each(0, 1, 2, 3)
  expect broken(with_claim(:accepted("bo")), "mom", db => retire(edit db), week: week) == ""
  expect broken(with_claim(:open), "mom", db => retire(edit db), week: week)
    == if week <= 1 { rule } else { "" }
  expect broken(with_claim(:challenged(offer())), "mom", db => retire(edit db), week: week)
    == if week <= 1 { rule } else { "" }

  var passed = two_families()
  pass_to_bo(edit passed)
  expect broken(passed, "mom", db => retire(edit db, turns: [("bo", 1)]), week: week)
    == if week <= 2 { rule } else { "" }
}

fn move_out(edit db: State, id: Str) { put_person(edit db, id, :child, has_left: true) }

const leaving_rule = "nobody moves out with a chore, a claim, a challenge or a deal unfinished"

test "nobody moves out with a claim or a challenge that isn't settled" {
  week = each(0, 1, 2, 9)
  (stage, held) = each(
    (Stage.open, if week <= 1 { "ann" } else { "" }),
    (Stage.challenged(offer()), if week <= 1 { "ann bo" } else { "" }),
    (Stage.accepted("bo"), ""),
    (Stage.lowered(offer()), ""),
  )

  var start = with_claim(stage)
  put_person(edit start, "di", :child)
  put_dishes(edit start, dishes(turns: [("di", 1)]))
  child = each("ann", "bo", "cy")
  expect broken(start, "mom", db => move_out(edit db, child), week: week)
    == if held.contains(child) { leaving_rule } else { "" }
}

test "a challenger doesn't move out until their deal is over" {
  var start = two_families()
  pass_to_bo(edit start)
  put_dishes(edit start, dishes(turns: [("bo", 1), ("cy", 3)]))
  (week, outcome) = each((0, leaving_rule), (2, leaving_rule), (3, ""))
  expect broken(start, "mom", db => move_out(edit db, "bo"), week: week) == outcome
}

test "nobody moves out with a chore, even one that's being handed over" {
  var start = two_families()
  put_dishes(edit start, dishes(turns: [("bo", 1)]))
  expect broken(start, "mom", db => move_out(edit db, each("ann", "bo"))) == leaving_rule
  expect broken(start, "mom", db => move_out(edit db, "ann"), week: 1) == ""

  // Nor can the same change give them one.
  expect broken(start, "mom", db => {
    move_out(edit db, "cy")
    put_dishes(edit db, dishes(turns: [("bo", 1), ("cy", 1)]))
  }) == leaving_rule
}

test "a chore doesn't go to someone who has moved out, or come back to them" {
  var start = two_families()
  retire(edit start, turns: [("bo", 1)])
  gone = each("ann", "bo")
  expect broken(start, "mom", db => move_out(edit db, gone)) == ""
  move_out(edit start, gone)

  expect broken(start, "mom", db => put_dishes(edit db, dishes(turns: [("bo", 1)])))
    == "a retired chore doesn't come back to someone who has moved out"
  expect broken(start, "mom", db => retire(edit db, turns: [("bo", 1), (gone, 0)]))
    == "a chore only goes to one of the family's children, who lives at home"
  expect broken(start, "mom", db => put_dishes(edit db, dishes(turns: [("bo", 1), ("cy", 0)])))
    == ""
}

test "the parent who started the family is never moved out" {
  var start = two_families()
  put_person(edit start, "dad", :parent)
  expect broken(start, "mom", db => put_person(edit db, "dad", :parent, has_left: true)) == ""
  expect broken(
    start,
    each("mom", "dad"),
    db => put_person(edit db, "mom", :parent, has_left: true),
  ) == "the parent who started the family is never moved out"
}

test "someone who has moved out changes nothing" {
  var start = with_claim(:open)
  move_out(edit start, "bo")
  put_person(edit start, "dad", :parent, has_left: true)
  rule = "someone who has moved out changes nothing"
  expect broken(start, "bo", db => put_entry(edit db, anns_claim(:challenged(offer())))) == rule
  expect broken(start, "dad", db => put_person(edit db, "dad", :parent)) == rule
  expect broken(start, "dad", db => put_family(edit db, "mom", "Renamed")) == rule
  expect broken(start, "dad", db => put_dishes(edit db, dishes(turns: [("cy", 1)]))) == rule
}
