// The days when a guide can't take a drive.
import calls
import time { Date }
import server/backend { Now, Tx, User }
import ../share/calendar
import ./access
import ./account
import ./facts
import ./state { Absence, GuideNumber, Note, State }

const max_days_ahead = 366

// A run of days away. `detail` is none for someone who may not see it.
pub data Spell { key first: Date, last: Date, detail: Detail? }
pub data Detail { note: Text, recorded_by: Text }

export query upcoming(user: User, db: State, now: Now, number: GuideNumber) -> List<Spell> {
  days = days_from(db, number, calendar.day_at(now))
  as_spells(days, days.map(day => detail_for(user, db, number, day)))
}

pub fn days_from(db: State, number: GuideNumber, first: Date) -> List<Date> {
  claim result.strictly_sorted((a, b) => a < b)
  claim every day: Date {
    result.has(day) == (day >= first and facts.is_away(db, number, day))
  }

  keys = db.away.all().under(number).keys()
  prove every key in keys { key.0 == number and db.away.row(key) is not none }
  days = keys.map(key => key.1)
  prove days.strictly_sorted((a, b) => a < b)
  prove every day: Date {
    if facts.is_away(db, number, day) { days.has(day) }
  }

  days.filter(day => day >= first)
}

fn detail_for(user: User, db: State, number: GuideNumber, day: Date) -> Detail? {
  absence = try access.absence(db, user, try db.away.get((number, day)))
  Detail { note: absence.note, recorded_by: account.name_of(db, absence.recorded_by) }
}

// Joins up the days that follow one another and have the same detail.
fn as_spells(days: [Date], details: [Detail?]) -> List<Spell> {
  var spells = List<Spell>()
  for i, day in days {
    detail = details[i]
    if spells.last() is some(spell) and spell.last.plus_days(1) == day and spell.detail == detail {
      spells[spells.size - 1].last = day
    } else {
      spells.push(Spell { first: day, last: day, detail })
    }
  }

  spells
}

export mutation add(
  user: User,
  edit db: State,
  edit tx: Tx,
  number: GuideNumber,
  first: Date,
  last: Date?,
  note: Note,
) {
  // The reason is saved nowhere else, so src/privacy.stet covers it.
  claim identical(db, State { ..old db, away: db.away })
  claim if succeeds {
    every day: Date {
      if first <= day <= (last else first) { facts.is_away(db, number, day) }
    }
  }

  // No other day changes, and a blank erases nothing.
  claim every key: (GuideNumber, Date) {
    identical(db.away.row(key), (old db).away.row(key))
      or (key.0 == number
        and first <= key.1 <= (last else first)
        and ((old db).away.row(key) is none or not note.is_blank()))
  }

  guide = access.guide_to_act_for(db, user, number)
  (today, until) = (calendar.day_at(tx.now), last else first)
  if first < today { fail calls.invalid("That day has passed.", field: "first") }
  if until < first {
    fail calls.invalid("The last day is before the first.", field: "last")
  }

  if time.days_between(today, until) > max_days_ahead {
    fail calls.invalid("Days away can be recorded up to a year ahead.")
  }

  days = first.through(until)
  if first_with_drive(db, number, days) is some(day) {
    date = calendar.day_and_month(day)
    if db.has_gone_out(number, day) {
      fail calls.invalid("{guide.name} went out on a drive on {date}, so wasn't away that day.")
    }

    fail calls.invalid("{guide.name} has a drive on {date}. A clerk has to hand it on first.")
  }

  for done, day in days {
    invariant every earlier in days[..done] { facts.is_away(db, number, earlier) }
    invariant every other: (GuideNumber, Date) {
      identical(db.away.row(other), (old db).away.row(other))
        or (other.0 == number
          and first <= other.1 <= until
          and ((old db).away.row(other) is none or not note.is_blank())
          and not db.has_drive_on(number, other.1)
          and db.away.row(other)?.owner == "{number}")
    }

    if note.is_blank() and db.away.has((number, day)) { continue }
    db.away.put((number, day), access.private_to(number, Absence { note, recorded_by: user.id }))
  }
}

fn first_with_drive(db: State, number: GuideNumber, days: [Date]) -> Date? {
  claim result == days.first_where(day => facts.has_drive_on(db, number, day))

  days.first_where(day => db.has_drive_on(number, day))
}

// Days that have passed stay as they are, since drives were given out by them.
export mutation take_back(
  user: User,
  edit db: State,
  edit tx: Tx,
  number: GuideNumber,
  first: Date,
  last: Date,
) {
  _ = access.guide_to_act_for(db, user, number)
  today = calendar.day_at(tx.now)
  if last < today { fail calls.invalid("That day has passed.") }

  for key in db.away.all().under(number).keys() {
    invariant every other: (GuideNumber, Date) {
      identical(db.away.row(other), (old db).away.row(other))
        or (other.0 == number and other.1 >= today and db.away.row(other) is none)
    }

    if today <= key.1 and first <= key.1 <= last { db.away.remove(key) }
  }
}
