// What everyone has earned, twelve weeks at a time.
import server/backend { Now, User }
import ../share/weeks { Week }
import ./access
import ./lines { Line }
import ./score
import ./standings { Standing }
import ./state { State }

const season_length = 12

// `minutes` has a figure for each of the season's standings, in their order.
pub data WeekTotals { key week: Week, minutes: List<Int> }

pub data Season {
  first_week: Week,
  last_week: Week,
  has_earlier: Bool,
  standings: List<Standing>,
  weeks: List<WeekTotals>,
  lines: List<Line>,  // newest first
}

// The season that ends this week is 0 seasons ago.
export query season(user: User, db: State, now: Now, ago: u8) -> Season {
  // The seasons count back from this week, with no gap and no overlap.
  claim if succeeds and access.viewer(db, user, now) returns viewer {
    result.last_week == viewer.this_week - 12 * Int(ago)
      and result.first_week == result.last_week - 11
      and standings.are_standings(result.standings, db, viewer, result.first_week, result.last_week)
  }

  viewer = access.viewer(db, user, now)
  last_week = viewer.this_week - Int(ago) * season_length
  first_week = last_week - season_length + 1
  ranked = standings.between(db, viewer, first_week, last_week)

  var totals = List<WeekTotals>()
  for week in first_week..=last_week {
    of_week = score.Totals.of(viewer.entries(db, week, week).values())
    totals.push(WeekTotals { week, minutes: ranked.map(it => of_week.earned_by(it.child.id)) })
  }

  Season {
    first_week,
    last_week,
    has_earlier: viewer.chores(db).any((_, saved) => saved.owner_in(first_week - 1) is not none),
    standings: ranked,
    weeks: totals,
    lines: viewer.entries(db, first_week, last_week)
      .map((slot, saved) => lines.of_entry(db, viewer, slot, saved))
      .reversed(),
  }
}
