// Who is carrying the most.
import server/backend { Now, User }
import ../share/weeks { Week }
import ./access { Viewer }
import ./entry { Entry }
import ./people { Face }
import ./score
import ./state { State }

// A stretch of weeks that ends with this one.
pub type Period = week | month | season

table length(period: Period) -> Int {
  :week   => 1
  :month  => 4
  :season => 12
}

pub data Standing { child: Face, minutes: Int, unsettled: Int, place: Int }

export query recent(user: User, db: State, now: Now, period: Period) -> List<Standing> {
  claim if succeeds and access.viewer(db, user, now) returns viewer {
    first = match period {
      :week => viewer.this_week
      :month => viewer.this_week - 3
      :season => viewer.this_week - 11
    }

    are_standings(result, db, viewer, first, viewer.this_week)
  }

  viewer = access.viewer(db, user, now)
  between(db, viewer, viewer.this_week - length(period) + 1, viewer.this_week)
}

pub fn between(db: State, viewer: Viewer, first: Week, last: Week) -> List<Standing> {
  claim if succeeds { are_standings(result, db, viewer, first, last) }

  entries = viewer.entries(db, first, last).values()
  children = ranked_children(db, viewer, entries)
  scores = score.rank(children, entries)
  rows = scores.map(it => Standing {
    child: people.face(db, viewer, it.child),
    minutes: it.minutes,
    unsettled: it.unsettled,
    place: it.place,
  })

  prove rows.map(row => row.child.id) == scores.map(it => it.child)
  proof permutation_distinct(scores.map(it => it.child), children, child => child)
  prove every child in children {
    any row in rows { row.child.id == child }
  }

  rows
}

// A child who has moved out is still ranked for the weeks in which they took part.
fn ranked_children(db: State, viewer: Viewer, entries: [Entry]) -> List<Text> {
  claim if succeeds { result.all_distinct(child => child) }
  claim if succeeds {
    every saved in entries { result.has(saved.child()) }
  }

  at_home = people.children(db, viewer).map(child => child.id)
  Set.of(at_home + entries.map(saved => saved.child())).into_list()
}

// Each row has a child's name, their figures for just those weeks, and their place among the rows.
// Nobody who has an entry in them is left out.
pub spec fn are_standings(
  rows: [Standing],
  db: State,
  viewer: Viewer,
  first: Week,
  last: Week,
) -> Bool {
  if viewer.entries(db, first, last).values() returns entries {
    (every row in rows {
      row.child.has_own_name(db)
        and row.minutes == entries.sum(it => score.pays(it, row.child.id))
        and row.unsettled == entries.sum(it => score.holds_back(it, row.child.id))
        and row.place == 1 + rows.count(other => other.minutes > row.minutes)
    })
      and (every i in 1..rows.size { rows[i - 1].minutes >= rows[i].minutes })
      and rows.all_distinct(row => row.child.id)
      and every saved in entries {
        any row in rows { row.child.id == saved.child() }
      }
  }
}
