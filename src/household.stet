// A family and the people in it, as they're saved.
import time
import tzdata
import ../share/weeks { Week }

// A form shows the message that follows each `where`.
pub type Name = Text
  where not it.is_blank() and it.char_count() <= 40, "Enter a name of up to 40 characters."

pub type ZoneName = Text where it.size <= 64, "That isn't a time zone."

pub data Family { name: Name, zone: ZoneName }

// The family's week at that moment. A zone that the server doesn't know counts as UTC.
pub fn Family.week_at(self, now: Moment) -> Week {
  weeks.containing(tzdata.load(@zone)?.to_local(now).date else time.date(now))
}

pub fn Family.has_known_zone(self) -> Bool { tzdata.load(@zone) is not none }

pub type Role = parent | child

pub type Color = violet | orange | teal | pink | blue | green | gold | brown

// A username has no @, so it can't be mistaken for someone's address.
pub type Username = Text
  where 2 <= it.size <= 30
      and it.bytes.all(c => c is 'a'..='z' | 'A'..='Z' | '0'..='9' | '.' | '-' | '_'),
    "Use 2 to 30 letters, digits, dots or dashes, with no spaces."

pub data Profile { name: Name, color: Color }

// The parent who started the family has no username, since they sign in with their address.
pub data Person { profile: Profile, role: Role, username: Username? = none, has_left: Bool = false }

test "a week turns at midnight on Sunday where the family lives" {
  monday = time.Date.of(2027, 3, 8) else panic("that's a date")
  (week, midnight) = (weeks.containing(monday), monday.start_of_day())
  in_tokyo = Family { name: "Sato", zone: "Asia/Tokyo" }
  expect in_tokyo.week_at(midnight - 9h - 1s) == week - 1
  expect in_tokyo.week_at(midnight - 9h) == week

  nowhere = Family { name: "Nemo", zone: "Atlantis" }
  expect nowhere.week_at(midnight - 1s) == week - 1 and nowhere.week_at(midnight) == week
}
