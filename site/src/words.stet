// How weeks and lengths of time are written.
import locale
import ../../share/weeks { Week }

pub fn start_of(week: Week) -> Text { locale.date(weeks.monday(week), :month_and_day) }

pub fn weeks_text(count: Int) -> Text { count.with_noun("week", "weeks") }
