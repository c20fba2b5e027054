// How days are written. They're the gate's days, so they read the same on every phone.
import locale
import time { Date }

// As in "4 Mar".
pub fn brief(day: Date) -> Text { "{day.day} {locale.month_name(day.month, short: true)}" }

// As in "Thu 4 Mar".
pub fn short(day: Date) -> Text {
  "{locale.weekday_name(day.weekday(), short: true)} {brief(day)}"
}

pub fn range(first: Date, last: Date) -> Text {
  if first == last { short(first) } else { "{short(first)} to {short(last)}" }
}
