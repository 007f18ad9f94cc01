// Rows that an earlier release saved.
import calls { Seen }
import time
import server/backend
import server/private_rows { Private }
import server/saved_state
import ../share/weeks
import ./access
import ./board
import ./chore { Chore, Details, Turn }
import ./claims { Terms }
import ./entry { Claim, Entry, Slot, Stage }
import ./home
import ./household { Family, Person, Profile }
import ./lines
import ./standings
import ./state { State }

// Ann's claims for the week of March 1, with none of the fields that have been added since.
fn older_data() -> State {
  var db = State {}
  db.families.put("mom", Private("mom", Family { name: "Family", zone: "UTC" }))
  for name in [household.Name("Ann"), "Bo", "Cy"] {
    person = Person { profile: Profile { name, color: :blue }, role: :child }
    db.people.put(name, Private("mom", person))
  }

  for (title, minutes, stage) in [
    (chore.Title("Dishes"), chore.Minutes(100), Stage.accepted("Bo")),
    ("Pets", 20, :open),
  ] {
    details = Details { title, kind: :other, note: "", ceiling: 120, deal_length: 3 }
    db.chores.put(("mom", title), Private("mom", Chore {
      details,
      turns: [Turn { child: "Ann", from: 0 }],
    }))

    handed_in = Claim { child: "Ann", minutes, note: "", stage }
    db.entries.put(("mom", home.first_week(), title), Private("mom", Entry.claimed(handed_in)))
  }

  db
}

test "an older claim stays settled, or counts as handed in during the week after its own" {
  (db, week) = (older_data(), home.first_week())
  (day, minutes, unsettled) = each((16, 100, 20), (21, 100, 20), (22, 120, 0))
  now = weeks.monday(week).start_of_day() + 24h * (day - 1)
  cy = access.actor(db, saved_state.fake_tx("Cy", now))
  anns = copy standings.between(db, cy, week, week)[0]
  expect (anns.minutes, anns.unsettled) == (minutes, unsettled)
  expect board.current(backend.fake_user("Cy"), db, now).pending.map(it => it.last_day)
    == if day <= 21 { [time.Date.of(2027, 3, 21)] } else { [] }

  slot = Slot { chore_id: "Dishes", week }
  seen = Seen.of(Terms { slot, child: "Ann", minutes: 100, note: "", deal_length: 3 })
  expect claims.open_claim(db, cy, seen, :answer) fails e and e.message.starts_with("Too late")
  dishes = cy.entry(db, slot) else panic("it's saved")
  expect lines.of_entry(db, cy, slot, dishes).accepted_by.map(it => it.name) == ["Bo"]
}
