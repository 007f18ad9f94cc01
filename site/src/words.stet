// How weeks and outcomes are written.
import locale
import time
import ../../share/weeks { Week }
import ../../src/lines { Line }
import ../../src/people { Face }
import ../../src/unclaimed { Loss }

pub fn start_of(week: Week) -> Text { locale.date(weeks.monday(week), :month_and_day) }

pub fn last_day(sunday: time.Date) -> Text { "Sunday, {locale.date(sunday, :month_and_day)}" }

pub fn weeks_text(count: Int) -> Text { count.with_noun("week", "weeks") }

pub fn span(week: Week) -> Text {
  "{start_of(week)} – {locale.date(weeks.sunday(week), :month_and_day)}"
}

pub fn week_name(week: Week, this_week: Week) -> Text {
  match week - this_week {
    -1 => "last week"
    0 => "this week"
    1 => "next week"
    else => "the week of {start_of(week)}"
  }
}

pub fn loss(it: Loss) -> Text {
  "{it.name} won't be able to claim {it.title} for the week of {start_of(it.week.slot.week)}."
}

pub fn losses(lost: [Loss]) -> List<Text> { lost.map(loss) }

pub fn names(faces: [Face]) -> Text { locale.list(faces.map(face => face.name)) }

pub fn outcome(line: Line) -> Text {
  accepted = "Accepted by {names(line.accepted_by)}"
  latest = match line.outcome {
    :unclaimed => "Not claimed yet"
    :open => if line.accepted_by.is_empty() { "Waiting for an answer" } else { "Not settled yet" }
    :accepted => return accepted
    :stood => "Time ran out, so the claim stands"
    :challenged(by, minutes) => "{by} says {minutes} min"
    :lowered(by) => "Took {by}'s figure"
    :lapsed(by) => "Time ran out, so {by}'s figure stands"
    :passed(by, minutes) => "Passed to {by} at {minutes} min"
    :deal(number, count) => "Deal, week {number} of {count}"
  }

  if line.accepted_by.is_empty() { latest } else { "{accepted}. {latest}" }
}
