// A chore, as it's saved.
import ../share/weeks { Week }

// The limit is the number of minutes in a week.
pub type Minutes = Int where 1 <= it <= 10_080, "Enter a whole number of minutes, from 1 to 10,080."

pub type DealLength = Int where 1 <= it <= 12, "Choose from 1 to 12 weeks."
pub type Note = Text where it.char_count() <= 200, "Keep it to 200 characters."

pub type Title = Text
  where not it.is_blank() and it.char_count() <= 40, "Name the chore in up to 40 characters."

// This only decides the chore's picture.
pub type Kind =
  | dishes
  | cooking
  | trash
  | laundry
  | floors
  | bathroom
  | tidying
  | pets
  | garden
  | shopping
  | car
  | other

pub data Details {
  title: Title,
  kind: Kind,
  note: Note,
  ceiling: Minutes,  // the most that can be claimed for a week
  deal_length: DealLength,
}

// The work that a challenger offers to do: the chore's name, and what counts as done.
pub data Description { title: Text, note: Text }

pub fn Details.description(self) -> Description { Description { title: @title, note: @note } }

// A child has the chore from this week on.
pub data Turn { child: Text, from: Week }

// The earlier turns are kept so that last week can be claimed by whoever had the chore then.
pub data Chore {
  details: Details,
  turns: List<Turn>,
  is_retired: Bool = false,
  retired_in: Week? = none,  // when it was last retired, which older rows don't say
  idle_week: Week? = none,   // the latest whole week that it spent retired before it came back
} where not turns.is_empty()

pub fn Chore.retired(self, this_week: Week) -> Chore {
  if @is_retired { return self }
  Chore { ..self, is_retired: true, retired_in: this_week }
}

// Only last week is recorded as idle, since it's too late to claim for any before it.
pub fn Chore.brought_back(self, this_week: Week) -> Chore {
  if not @is_retired { return self }
  was_needed = @retired_in is some(week) and week >= this_week - 1
  Chore {
    ..self,
    is_retired: false,
    idle_week: if was_needed { @idle_week } else { this_week - 1 },
  }
}

// Who has the chore in that week, or none if it hadn't been set up.
pub fn Chore.owner_in(self, week: Week) -> Text? {
  // The rules and the mutations both call this, so only these would notice a mistake in it.
  claim (result is none) == every turn in @turns { turn.from > week }
  claim every i, turn in @turns {
    if turn.from <= week and (every later in @turns[i + 1..] { later.from > week }) {
      result == turn.child
    }
  }

  @turns.last_where(turn => turn.from <= week)?.child
}

// The newest turn, which may not have begun.
pub fn Chore.last_turn(self) -> Turn { @turns[@turns.size - 1] }

// The earlier turns are all kept, and no new one begins before `first`.
pub fn Chore.adds_turns_to(self, earlier: Chore, first: Week) -> Bool {
  count = earlier.turns.size
  count <= @turns.size
    and @turns[..count] == earlier.turns
    and @turns[count..].all(turn => turn.from >= first)
}

pub spec fn Chore.has_all_but_turns_of(self, earlier: Chore) -> Bool {
  self == Chore { ..earlier, turns: @turns }
}

// So adding turns can't change who had the chore before they begin.
pub proof fn earlier_weeks_are_kept(earlier: Chore, later: Chore, first: Week, week: Week) {
  require later.adds_turns_to(earlier, first), week < first
  claim later.owner_in(week) == earlier.owner_in(week)
}

// Gives the chore to a child from the week of their turn on. Any later weeks that are `taken`, by a
// claim or a deal, stay with whoever has them.
pub fn Chore.hand_over(edit self, turn: Turn, taken: [Week]) {
  claim @has_all_but_turns_of(old self)
  claim @turns.get(old @turns.size) == turn and @last_turn().child == turn.child
  claim @adds_turns_to(old self, turn.from)
  claim every week: Week { @owner_in(week) == (old self).owner_after(turn, taken, week) }

  was = copy self
  @turns.push(turn)
  last_taken = taken.max() else return
  for week in turn.from + 1..last_taken + 2 {
    invariant @turns.get(was.turns.size) == turn and @adds_turns_to(was, turn.from)
    invariant week <= last_taken + 1 or @last_turn().child == turn.child
    invariant every other: Week {
      @owner_in(other)
        == if other >= week {
          some(@last_turn().child)
        } else {
          was.owner_after(turn, taken, other)
        }
    }

    child = if taken.has(week) {
      was.owner_in(week) else panic("someone has a week that's taken")
    } else {
      turn.child
    }

    if @last_turn().child != child { @turns.push(Turn { child, from: week }) }
  }
}

spec fn Chore.owner_after(self, turn: Turn, taken: [Week], week: Week) -> Text? {
  if week == turn.from or (week > turn.from and not taken.has(week)) {
    turn.child
  } else {
    @owner_in(week)
  }
}

// Gives the chore to a child for just the week of their turn. The newest turn outranks the others,
// so any handovers that were set for later weeks are added again after it.
pub fn Chore.cover(edit self, turn: Turn) {
  claim @has_all_but_turns_of(old self) and @adds_turns_to(old self, turn.from)
  claim every week: Week {
    @owner_in(week) == if week == turn.from { some(turn.child) } else { (old self).owner_in(week) }
  }

  // The edit form takes this child for the chore's owner, so it mustn't be the one who covers.
  claim @last_turn().child == (old self).last_turn().child

  was = copy self
  @turns.push(turn)
  for week in turn.from + 1..=max(turn.from + 1, was.last_turn().from) {
    invariant @adds_turns_to(was, turn.from) and @last_turn().from < week
    invariant every other: Week {
      other >= week
        or @owner_in(other)
          == if other == turn.from { some(turn.child) } else { was.owner_in(other) }
    }

    child = was.owner_in(week) else panic("a chore is only covered once it's been set up")
    if @last_turn().child != child { @turns.push(Turn { child, from: week }) }
  }
}

test "a chore belongs to the newest turn that has begun" {
  details = Details { title: "Dishes", kind: :dishes, note: "", ceiling: 90, deal_length: 4 }
  turns: List<Turn> = [
    Turn { child: "ann", from: 10 },
    Turn { child: "bo", from: 12 },
    Turn { child: "cy", from: 12 },
  ]

  dishes = Chore { details, turns }
  expect [9, 10, 11, 12, 99].map(week => dishes.owner_in(week) else "")
    == ["", "ann", "ann", "cy", "cy"]
}

test "a chore that was retired before its row said when counts as idle last week" {
  details = Details { title: "Dishes", kind: :dishes, note: "", ceiling: 90, deal_length: 2 }
  dishes = Chore { details, turns: [Turn { child: "ann", from: 0 }], is_retired: true }
  expect dishes.brought_back(5).idle_week == 4
}

test "a handover goes round the weeks that are taken" {
  details = Details { title: "Dishes", kind: :dishes, note: "", ceiling: 90, deal_length: 2 }
  var dishes = Chore {
    details,
    turns: [Turn { child: "ann", from: 0 }, Turn { child: "bo", from: 2 }],
  }

  dishes.hand_over(Turn { child: "cy", from: 1 }, [2, 3, 5])
  expect [0, 1, 2, 3, 4, 5, 6, 99].map(week => dishes.owner_in(week) else "")
    == ["ann", "cy", "bo", "bo", "cy", "bo", "cy", "cy"]
}

test "a cover takes one week, and later handovers still happen" {
  details = Details { title: "Dishes", kind: :dishes, note: "", ceiling: 90, deal_length: 2 }
  var dishes = Chore {
    details,
    turns: [
      Turn { child: "ann", from: 0 },
      Turn { child: "bo", from: 3 },
      Turn { child: "di", from: 5 },
    ],
  }

  dishes.cover(Turn { child: "cy", from: 1 })
  expect [0, 1, 2, 3, 4, 5, 99].map(week => dishes.owner_in(week) else "")
    == ["ann", "cy", "ann", "bo", "bo", "di", "di"]
}
