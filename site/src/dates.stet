// How days are written. They're the gate's days, so they read the same on every phone.
import locale
import time { Date }
import ../../share/calendar

// As in "4 Mar".
pub fn brief(day: Date) -> Text { "{day.day} {locale.month_name(day.month, short: true)}" }

// As in "4 Mar 2027".
pub fn with_year(day: Date) -> Text { "{brief(day)} {day.year}" }

// As in "Thu 4 Mar".
pub fn with_weekday(day: Date) -> Text {
  "{locale.weekday_name(day.weekday(), short: true)} {brief(day)}"
}

pub fn range(first: Date, last: Date) -> Text {
  if first == last { with_weekday(first) } else { "{with_weekday(first)} to {with_weekday(last)}" }
}

// As in "Tomorrow, Tue 2 Mar".
pub fn relative(day: Date, today: Date) -> Text {
  match time.days_between(today, day) {
    -1 => "Yesterday, {with_weekday(day)}"
    0 => "Today, {with_weekday(day)}"
    1 => "Tomorrow, {with_weekday(day)}"
    else => if day.year == today.year {
      with_weekday(day)
    } else {
      "{with_weekday(day)} {day.year}"
    }
  }
}

// As in "4 Mar at 06:05".
pub fn moment(at: Moment) -> Text { "{brief(calendar.day_at(at))} at {clock(at)}" }

pub fn moment_with_year(at: Moment) -> Text { "{with_year(calendar.day_at(at))} at {clock(at)}" }

fn clock(at: Moment) -> Text {
  shown = calendar.time_at(at)
  "{shown.hour.zero_pad(2)}:{shown.minute.zero_pad(2)}"
}
