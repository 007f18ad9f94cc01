// A slow, plain model of the game, written from SPEC.md and NOTES.md. It uses none of the server's
// code. Children and chores are numbers, weeks count from 0, and each move returns whether it's
// allowed.

pub const child_count = 3

// This leaves room for deals that run past the end of a game.
pub const week_count = 100

pub data Bid { by: Int, minutes: Int, weeks: Int, made_in: Int }

pub type Cell =
  | free
  | open(minutes: Int, made_in: Int, accepted_by: List<Int>)
  | challenged(minutes: Int, bid: Bid)
  | settled(minutes: Int)
  | booked(minutes: Int)

// Each list has an item for each week. A week's cell pays that week's owner.
pub data Job {
  owners: List<Int>,
  cells: List<Cell> = List.filled(week_count, Cell.free),
  is_needed: List<Bool> = List.filled(week_count, true),  // for at least part of the week
  ceiling: Int = 120,
  deal_length: Int = 3,
  is_retired: Bool = false,
}

pub fn Job.of(owner: Int) -> Job { Job { owners: List.filled(week_count, owner) } }

// The first week, from `earliest` on, that begins `length` free weeks.
pub fn Job.first_free(self, earliest: Int, length: Int) -> Int {
  var week = earliest
  while not @cells[week..week + length].all(cell => cell is :free) { week += 1 }
  week
}

fn Job.give(edit self, child: Int, from: Int) {
  for week in from..week_count {
    if @cells[week] is :free { @owners[week] = child }
  }
}

pub data Model {
  jobs: List<Job>,
  week: Int = 0,
  has_left: List<Bool> = List.filled(child_count, false),
}

// A claim or a challenge from the week before the one that's ending has run out of time.
pub fn Model.end_week(edit self) {
  ending = @week
  for edit it in @jobs {
    for edit cell in it.cells {
      if copy cell is :challenged(_, bid) and bid.made_in < ending { cell = :settled(bid.minutes) }
      if copy cell is :open(minutes, made_in, _) and made_in < ending { cell = :settled(minutes) }
    }
  }

  @week += 1
}

// ## The children's moves

// The week and chore of each claim that isn't settled, oldest first.
pub fn Model.unsettled(self) -> List<(Int, Int)> {
  var found = List<(Int, Int)>()
  for week in 0..=@week {
    for job, it in @jobs {
      if it.cells[week] is :open(_, _, _) | :challenged(_, _) { found.push((week, job)) }
    }
  }

  found
}

pub fn Model.hand_in(edit self, child: Int, job: Int, week: Int, minutes: Int) -> Bool {
  edit it = @jobs[job]
  if week < 0 or it.is_retired or it.owners[week] != child { return false }
  if not it.is_needed[week] or it.cells[week] is not :free or minutes > it.ceiling { return false }
  for other, cell in it.cells {
    if cell is :challenged(_, _) and it.owners[other] == child { return false }
  }

  it.cells[week] = :open(minutes, @week, [])
  true
}

// `child` is none for a parent.
pub fn Model.withdraw(edit self, child: Int?, job: Int, week: Int) -> Bool {
  edit it = @jobs[job]
  :open(_, _, accepted_by) = copy it.cells[week] else return false
  if not accepted_by.is_empty() { return false }
  if child is not none and child != it.owners[week] { return false }
  it.cells[week] = :free
  true
}

pub fn Model.still_to_answer(self, job: Int, week: Int) -> List<Int> {
  it = @jobs[job]
  :open(_, _, accepted_by) = it.cells[week] else return []
  [0, 1, 2].filter(child => {
    not @has_left[child] and child != it.owners[week] and not accepted_by.has(child)
  })
}

// With no `figure`, this accepts the claim.
pub fn Model.answer(edit self, child: Int, job: Int, week: Int, figure: Int?) -> Bool {
  edit it = @jobs[job]
  :open(claimed, made_in, accepted_by) = copy it.cells[week] else return false
  if it.owners[week] == child or accepted_by.has(child) { return false }
  if figure is some(minutes) {
    if minutes >= claimed { return false }
    bid = Bid { by: child, minutes, weeks: it.deal_length, made_in: @week }
    it.cells[week] = :challenged(claimed, bid)
  } else {
    it.cells[week] = :open(claimed, made_in, accepted_by + [child])
    if @still_to_answer(job, week).is_empty() { @jobs[job].cells[week] = :settled(claimed) }
  }

  true
}

// `listed` has each claim's week and chore.
pub fn Model.accept_all(edit self, child: Int, listed: [(Int, Int)]) -> Bool {
  if not listed.all(((week, job)) => @still_to_answer(job, week).has(child)) { return false }
  for (week, job) in listed { _ = @answer(child, job, week, none) }
  true
}

// When the deal would begin, if the claim for that week has been challenged.
pub fn Model.deal_start(self, job: Int, week: Int) -> Int? {
  it = @jobs[job]
  :challenged(_, bid) = it.cells[week] else return none
  may_give_up_this_week = week < @week and it.owners[@week] == it.owners[week]
  it.first_free(if may_give_up_this_week { @week } else { @week + 1 }, bid.weeks)
}

pub fn Model.decide(edit self, child: Int, job: Int, week: Int, passes_on: Bool) -> Bool {
  from = @deal_start(job, week) else return false
  edit it = @jobs[job]
  :challenged(claimed, bid) = copy it.cells[week] else return false
  if it.owners[week] != child { return false }
  it.cells[week] = :settled(if passes_on { claimed } else { bid.minutes })
  if passes_on {
    it.give(bid.by, from)
    it.cells[from..from + bid.weeks].fill(:booked(bid.minutes))
  }

  true
}

// ## A parent's moves

// The chore, week and child of everything that's still there to be claimed, in order.
pub fn Model.unclaimed(self) -> List<(Int, Int, Int)> {
  var found = List<(Int, Int, Int)>()
  for job, it in @jobs {
    for week in max(0, @week - 1)..=@week {
      if it.is_retired or not it.is_needed[week] or @has_left[it.owners[week]] { continue }
      if it.cells[week] is :free { found.push((job, week, it.owners[week])) }
    }
  }

  found
}

pub fn Model.give(edit self, job: Int, child: Int, is_from_next_week: Bool) -> Bool {
  if @jobs[job].owners.last() == child { return true }  // That isn't a change.
  if @has_left[child] { return false }
  @jobs[job].give(child, if is_from_next_week { @week + 1 } else { @week })
  true
}

pub fn Model.cover(edit self, job: Int, week: Int, child: Int) -> Bool {
  edit it = @jobs[job]
  if it.is_retired or (week != @week and week != @week + 1) { return false }
  if it.cells[week] is not :free or it.owners[week] == child or @has_left[child] { return false }
  it.owners[week] = child
  true
}

pub fn Model.may_describe(self, job: Int) -> Bool {
  not @jobs[job].cells.any(cell => cell is :challenged(_, _))
    and not @jobs[job].cells[@week..].any(cell => cell is :booked(_))
}

pub fn Model.retire(edit self, job: Int) -> Bool {
  if @unsettled().any(it => it.1 == job) { return false }
  if @jobs[job].cells[@week..].any(cell => cell is :booked(_)) { return false }
  @jobs[job].is_retired = true
  @jobs[job].is_needed[@week + 1..].fill(false)
  true
}

pub fn Model.bring_back(edit self, job: Int) -> Bool {
  edit it = @jobs[job]
  owner = it.owners[week_count - 1]
  if @has_left[owner] { return false }
  for week in @week..week_count {
    if it.cells[week] is :free and @has_left[it.owners[week]] { it.owners[week] = owner }
  }

  it.is_retired = false
  it.is_needed[@week..].fill(true)
  true
}

pub fn Model.move_out(edit self, child: Int) -> Bool {
  for it in @jobs {
    for week, cell in it.cells {
      is_theirs = it.owners[week] == child
      is_held = match cell {
        :free => is_theirs and week >= @week and not it.is_retired
        :open(_, _, _) => is_theirs
        :challenged(_, bid) => is_theirs or bid.by == child
        :settled(_) => false
        :booked(_) => is_theirs and week >= @week
      }

      if is_held { return false }
    }
  }

  @has_left[child] = true
  true
}

// ## The standings

pub data Row { child: Int, minutes: Int = 0, unsettled: Int = 0, place: Int = 0 }

// The standings for the last `length` weeks, in order of child.
pub fn Model.standings(self, length: Int) -> List<Row> {
  var rows = List.filled_by(child_count, child => Row { child })
  for it in @jobs {
    for week in max(0, @week - length + 1)..=@week {
      edit row = rows[it.owners[week]]
      match it.cells[week] {
        :free => {}
        :open(minutes, _, _) | :challenged(minutes, _) => row.unsettled += minutes
        :settled(minutes) | :booked(minutes) => row.minutes += minutes
      }
    }
  }

  rows.retain(row => not @has_left[row.child] or row.minutes + row.unsettled > 0)
  rows.map(row => Row { ..row, place: 1 + rows.count(other => other.minutes > row.minutes) })
}
