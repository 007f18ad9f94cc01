import ./chore
import ./entry { Challenge, Claim, DealWeek, Stage }

fn claimed(child: Str, minutes: chore.Minutes, stage: Stage) -> Entry {
  :claimed(Claim { child, minutes, note: "", stage })
}

test "each stage of a claim earns what the brief says" {
  by_bo = Challenge { by: "bo", minutes: 7, weeks: 2 }
  entries = [
    claimed("ann", 1_000, :open),
    claimed("ann", 2_000, :challenged(by_bo)),
    claimed("ann", 100, :accepted("bo")),
    claimed("ann", 10_000, :stood),
    claimed("ann", 400, :lowered(by_bo)),
    claimed("ann", 800, :lapsed(by_bo)),
    claimed("ann", 20, :passed(by_bo, 1)),
    :deal(DealWeek { challenge: by_bo, claim_week: 0, number: 1 }),
  ]

  expect rank(["bo", "cy", "ann"], entries) == [
    Score { child: "ann", minutes: 10_134, unsettled: 3_000, place: 1 },
    Score { child: "bo", minutes: 7, unsettled: 0, place: 2 },
    Score { child: "cy", minutes: 0, unsettled: 0, place: 3 },
  ]
}

test "children who are level share a place" {
  entries = [claimed("bo", 30, :accepted("ann")), claimed("cy", 30, :accepted("ann"))]
  expect rank(["ann", "bo", "cy"], entries).map(it => "{it.place} {it.child}")
    == ["1 bo", "1 cy", "3 ann"]
  expect rank([], entries).is_empty()
}

// Anyone can start a family, and make it this large in a few seconds.
test "a family of 1,000 children is ranked within a test's time limit" {
  children = List.filled_by(1_000, number => "child {number}")
  entries = List.filled_by(4_000, number => claimed(children[number % 500], 5, :accepted("bo")))
  scores = rank(children, entries)
  expect scores[499] == Score { child: "child 499", minutes: 40, unsettled: 0, place: 1 }
  expect scores[500] == Score { child: "child 500", minutes: 0, unsettled: 0, place: 501 }
}
