// The gate's days, which are India's wherever the server or the phone is.
import time { Date, YearMonth }

pub table Shift | label: Str {
  morning       | "Morning"
  afternoon     | "Afternoon"
}

// A drive uses its turn as soon as it's entered, so it can't be more days ahead than this.
pub const booking_days = 30

// India has one zone, and doesn't change its clocks.
const ahead_of_utc = 330m

pub fn day_at(now: Moment) -> Date { time.date(now + ahead_of_utc) }

pub fn time_at(now: Moment) -> time.TimeOfDay { time.time_of_day(now + ahead_of_utc) }

// As in "4 March".
pub fn day_and_month(day: Date) -> Text { "{day.day} {time.month_names[day.month - 1]}" }

// As in "March 2027".
pub fn month_name(month: YearMonth) -> Text { "{time.month_names[month.month - 1]} {month.year}" }

// Stays at `day` if that would run off the end of the calendar, as a typed address can ask it to.
pub fn days_after(day: Date, count: Int) -> Date { day.plus_days(count) else day }

test "the day changes at midnight in India" {
  expect "{day_at(time.parse("2027-03-01T18:29:59Z") else never)}" == "2027-03-01"
  expect "{day_at(time.parse("2027-03-01T18:30:00Z") else never)}" == "2027-03-02"
}
