// Who is carrying the most.
import server/backend { Now, User }
import ../share/weeks { Week }
import ./access { Viewer }
import ./people { Face }
import ./score
import ./state { State }

// A stretch of weeks that ends with this one.
pub type Period = week | month | season

table length(period: Period) -> Int {
  :week   => 1
  :month  => 4
  :season => 12
}

pub data Standing { child: Face, minutes: Int, unsettled: Int, place: Int }

export query recent(user: User, db: State, now: Now, period: Period) -> List<Standing> {
  viewer = access.viewer(db, user, now)
  between(db, viewer, viewer.this_week - length(period) + 1, viewer.this_week)
}

pub fn between(db: State, viewer: Viewer, first: Week, last: Week) -> List<Standing> {
  entries = viewer.entries(db, first, last).values()

  // A child who has moved out is still ranked for the weeks in which they took part.
  var children = Set.of(people.children(db, viewer).map(child => child.id))
  for saved in entries { children.add(saved.child()) }

  score.rank(children.into_list(), entries).map(it => Standing {
    child: people.face(db, viewer, it.child),
    minutes: it.minutes,
    unsettled: it.unsettled,
    place: it.place,
  })
}
