// How the page words times and lengths.
import locale
import time
import ../../share/details { Details }

pub fn schedule(details: Details) -> Text {
  "{details.weekday.label}s at {locale.time(details.starts)}"
}

const minutes_a_day = 24 * 60

// The time on the clock at some minute of a meeting. One that's past midnight says so, or it would
// seem to come before the start.
pub fn clock(starts: time.TimeOfDay, minute: Int) -> Text {
  shown = locale.time(starts.plus(1m * minute))
  days = (starts.ms_since_midnight() / 1m.ms() + minute) / minutes_a_day
  if days == 0 { shown } else { "{shown} +{days.with_noun("day", "days")}" }
}

pub fn leaving(starts: time.TimeOfDay, minute: Int) -> Text {
  if minute == 0 { "Can skip it" } else { clock(starts, minute) }
}

pub fn minutes(count: Int) -> Text { "{count.with_commas()} min" }
