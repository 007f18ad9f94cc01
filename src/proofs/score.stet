// The steps behind the claims about places. None of this is compiled.
part of score

spec fn is_right(score: Score, children: [Text], entries: [Entry]) -> Bool {
  score.minutes == entries.sum(it => pays(it, score.child))
    and score.unsettled == entries.sum(it => holds_back(it, score.child))
    and score.place
      == 1 + children.count(other => entries.sum(it => pays(it, other)) > score.minutes)
}

proof fn counts_agree(scores: [Score], children: [Text], entries: [Entry]) {
  require scores.map(score => score.child) == children
  require every score in scores { is_right(score, children, entries) }
  claim has_places(scores)
}

proof fn sorting_keeps_places(scores: [Score], unsorted: [Score]) {
  require is_permutation(scores, unsorted), has_places(unsorted)
  claim has_places(scores)
}

proof fn fewer_are_ahead(scores: [Score], high: Score, low: Score) {
  spec gap =
    scores.count(it => it.minutes > low.minutes) - scores.count(it => it.minutes > high.minutes)
  claim if high.minutes >= low.minutes { gap >= 0 }
  claim if high.minutes > low.minutes and scores.has(high) { gap > 0 }

  if scores.size > 0 { fewer_are_ahead(scores[..scores.size - 1], high, low) }
}
