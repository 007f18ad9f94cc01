// Finding the weeks in which a chore is free, because it has no claim and no deal.
import ../share/weeks { Week }
import ./access { Viewer }
import ./chore { Chore }
import ./entry { Slot }
import ./state { State }

// The first week from which someone else could have the chore for `length` weeks. It isn't in the
// past, and nobody has claimed or been promised any of them.
pub fn next_opening(db: State, viewer: Viewer, id: Str, length: Int, after: Week? = none) -> Week {
  spec earliest = if after is some(week) {
    max(viewer.this_week, week + 1)
  } else {
    viewer.this_week
  }

  claim is_first_opening(db, viewer.family_id(), id, earliest, length, result)

  var first = viewer.this_week
  if after is some(week) { first = max(first, week + 1) }
  while not is_free(db, viewer, id, first, length) { first += 1 }
  first
}

// The free weeks from this one until the chore's last turn begins, in order. Only in these can a
// child other than its last owner still have it to do, as when they cover a week or are handing it
// over.
pub fn before_last_turn(db: State, viewer: Viewer, id: Str, saved: Chore) -> List<Week> {
  claim every week: Week {
    result.has(week)
      == (viewer.this_week <= week < saved.last_turn().from
        and db.entries.row((viewer.family_id(), week, id)) is none)
  }

  claim every i in 0..result.size {
    every j in 0..i { result[j] < result[i] }
  }

  var found = List<Week>()
  for week in viewer.this_week..saved.last_turn().from {
    if is_free(db, viewer, id, week, 1) { found.push(week) }
  }

  found
}

fn is_free(db: State, viewer: Viewer, chore_id: Str, first: Week, length: Int) -> Bool {
  claim result == are_free(db, viewer.family_id(), chore_id, first, length)

  for week in first..first + length {
    if db.entries.has(viewer.key_of(Slot { chore_id, week })) { return false }
  }

  true
}

pub spec fn are_free(db: State, family: Str, id: Str, first: Int, length: Int) -> Bool {
  every week: Week {
    if first <= week < first + length { db.entries.row((family, week, id)) is none }
  }
}

// The chore has `length` free weeks from `first`, and not from any sooner week since `earliest`.
pub spec fn is_first_opening(
  db: State,
  family: Str,
  id: Str,
  earliest: Int,
  length: Int,
  first: Int,
) -> Bool {
  first >= earliest
    and are_free(db, family, id, first, length)
    and every sooner in earliest..first { not are_free(db, family, id, sooner, length) }
}
