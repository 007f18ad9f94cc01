// The weeks that claims are for. Each runs from Monday to Sunday.
import time

// Weeks are numbered in order, so the one after `week` is `week + 1`.
pub type Week = Int

// Day 0, which was January 1, 1970, was a Thursday. Week 0 is the one that it's in.
const days_from_monday = 3

pub fn containing(day: time.Date) -> Week { (day.day_number() + days_from_monday).floor_div(7) }

pub fn monday(week: Week) -> time.Date { time.Date.from_day_number(week * 7 - days_from_monday) }

pub fn sunday(week: Week) -> time.Date {
  time.Date.from_day_number(week * 7 - days_from_monday + 6)
}

test "a day is in the week of the Monday before it" (number: u16) {
  day = time.Date.from_day_number(number)
  expect monday(containing(day)) == day.monday()
  expect time.days_between(day.monday(), sunday(containing(day))) == 6
}
