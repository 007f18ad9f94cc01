// Adding up who is carrying the most.
part proofs/score

import ./entry { Entry }

// `unsettled` is what they've claimed that doesn't count yet. Equal totals share a place.
pub data Score { child: Text, minutes: Int, unsettled: Int, place: Int }

// What the brief says an entry pays a child. Only the claims use this and `holds_back`.
pub spec fn pays(saved: Entry, child: Str) -> Int {
  match saved {
    :deal(booked) if booked.challenge.by == child => booked.challenge.minutes
    :claimed(handed_in) if handed_in.child == child => match handed_in.stage {
      :accepted(_) | :stood | :passed(_, _) => handed_in.minutes
      :lowered(challenge) | :lapsed(challenge) => challenge.minutes
      :open | :challenged(_) => 0
    }
    else => 0
  }
}

// The minutes that a child has claimed in an entry, while they don't count yet.
pub spec fn holds_back(saved: Entry, child: Str) -> Int {
  :claimed(handed_in) = saved else return 0
  if handed_in.child == child and handed_in.stage is :open | :challenged(_) {
    handed_in.minutes
  } else {
    0
  }
}

// Each child's minutes, added up in one pass so that a large family costs no more for each entry.
pub type Totals { earned: Map<Text, Int> = Map(), unsettled: Map<Text, Int> = Map() }

pub fn Totals.earned_by(self, child: Str) -> Int { @earned.get(child) else 0 }

fn Totals.unsettled_for(self, child: Str) -> Int { @unsettled.get(child) else 0 }

pub fn Totals.of(entries: [Entry]) -> Totals {
  claim result.adds_up(entries)

  var totals = Totals {}
  for done, saved in entries {
    invariant totals.adds_up(entries[..done])

    if saved.earned() is some(minutes) {
      totals.earned.get_or_insert(saved.child(), 0) += minutes
    } else if saved is :claimed(handed_in) {
      totals.unsettled.get_or_insert(handed_in.child, 0) += handed_in.minutes
    }
  }

  totals
}

spec fn Totals.adds_up(self, entries: [Entry]) -> Bool {
  every child: Text {
    @earned_by(child) == entries.sum(it => pays(it, child))
      and @unsettled_for(child) == entries.sum(it => holds_back(it, child))
  }
}

// Gives each child's score, highest first. Those who are level stay in the order they were given.
pub fn rank(children: [Text], entries: [Entry]) -> List<Score> {
  claim result.size == children.size
  claim every child in children {
    any score in result { score.child == child }
  }

  claim is_permutation(result.map(score => score.child), children)
  claim every score in result { score.minutes == entries.sum(it => pays(it, score.child)) }
  claim every score in result {
    score.unsettled == entries.sum(it => holds_back(it, score.child))
  }

  claim has_places(result)
  claim every i in 1..result.size { result[i - 1].minutes >= result[i].minutes }

  // Nobody is shown in first place while a sibling has earned more, and nobody is denied it.
  claim every score in result {
    (score.place == 1)
      == every other in children { entries.sum(it => pays(it, other)) <= score.minutes }
  }

  var scores = scores_of(children, entries)
  spec unsorted = scores
  scores.sort_by(score => -score.minutes)

  // These steps keep the search short.
  proof permutation_map(scores, unsorted, score => score.child)
  proof sorting_keeps_places(scores, unsorted)
  scores
}

fn scores_of(children: [Text], entries: [Entry]) -> List<Score> {
  claim result.map(score => score.child) == children
  claim every score in result { is_right(score, children, entries) }
  claim has_places(result)

  totals = Totals.of(entries)
  everyones = children.map(child => totals.earned_by(child))
  scores = children.map(child => score_of(child, totals, everyones))
  proof counts_agree(scores, children, entries)
  scores
}

fn score_of(child: Str, totals: Totals, everyones: [Int]) -> Score {
  minutes = totals.earned_by(child)
  ahead = everyones.count(other => other > minutes)
  Score { child, minutes, unsettled: totals.unsettled_for(child), place: ahead + 1 }
}

// Each place is one more than the number of children who have earned more.
spec fn has_places(scores: [Score]) -> Bool {
  every score in scores {
    score.place == 1 + scores.count(other => other.minutes > score.minutes)
  }
}

// Whoever has earned more is placed ahead, and nobody else is.
pub proof fn places_follow_minutes(children: [Text], entries: [Entry], high: Score, low: Score) {
  spec scores = rank(children, entries)

  require scores.has(high), scores.has(low)

  claim (high.place < low.place) == (high.minutes > low.minutes)

  fewer_are_ahead(scores, high, low)
  fewer_are_ahead(scores, low, high)
}
