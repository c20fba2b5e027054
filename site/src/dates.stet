// How days are written. They're the gate's days, so they read the same on every phone.
import locale
import time { Date }
import ../../share/calendar

// As in "4 Mar".
pub fn brief(day: Date) -> Text { "{day.day} {locale.month_name(day.month, short: true)}" }

// As in "4 Mar 2027".
pub fn with_year(day: Date) -> Text { "{brief(day)} {day.year}" }

// As in "4 March".
pub fn long(day: Date) -> Text { "{day.day} {locale.month_name(day.month)}" }

// As in "Thu 4 Mar".
pub fn short(day: Date) -> Text {
  "{locale.weekday_name(day.weekday(), short: true)} {brief(day)}"
}

pub fn range(first: Date, last: Date) -> Text {
  if first == last { short(first) } else { "{short(first)} to {short(last)}" }
}

// As in "Tomorrow, Tue 2 Mar".
pub fn relative(day: Date, today: Date) -> Text {
  match time.days_between(today, day) {
    -1 => "Yesterday, {short(day)}"
    0 => "Today, {short(day)}"
    1 => "Tomorrow, {short(day)}"
    else => if day.year == today.year { short(day) } else { "{short(day)} {day.year}" }
  }
}

// As in "4 Mar at 06:05".
pub fn moment(at: Moment) -> Text { "{brief(calendar.day_at(at))} at {clock(at)}" }

pub fn moment_with_year(at: Moment) -> Text { "{with_year(calendar.day_at(at))} at {clock(at)}" }

fn clock(at: Moment) -> Text {
  shown = calendar.time_at(at)
  "{shown.hour.zero_pad(2)}:{shown.minute.zero_pad(2)}"
}
