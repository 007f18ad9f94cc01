// A family and the people in it, as they're saved.
import time
import tzdata
import ../share/weeks { Week }

// A form shows the message that follows each `where`.
pub type Name = Text
  where not it.is_blank() and it.char_count() <= 40, "Enter a name of up to 40 characters."

pub type ZoneName = Text where it.size <= 64, "That isn't a time zone."

pub data Family { name: Name, zone: ZoneName }

// The family's week at that moment. A zone that the server doesn't know counts as UTC.
pub fn Family.week_at(self, now: Moment) -> Week {
  weeks.containing(tzdata.load(@zone)?.to_local(now).date else time.date(now))
}

pub type Role = parent | child

pub data Person { name: Name, role: Role }

test "a week turns at midnight on Sunday where the family lives" {
  monday = time.Date.of(2027, 3, 8) else panic("that's a date")
  (week, midnight) = (weeks.containing(monday), monday.start_of_day())
  in_tokyo = Family { name: "Sato", zone: "Asia/Tokyo" }
  expect in_tokyo.week_at(midnight - 9h - 1s) == week - 1
  expect in_tokyo.week_at(midnight - 9h) == week

  nowhere = Family { name: "Nemo", zone: "Atlantis" }
  expect nowhere.week_at(midnight - 1s) == week - 1 and nowhere.week_at(midnight) == week
}
