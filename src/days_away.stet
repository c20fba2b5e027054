// The days when a guide can't take a drive.
import calls
import time { Date }
import server/backend { Now, Tx, User }
import ../share/calendar
import ./access
import ./account
import ./state { Absence, GuideNumber, Note, State }

const max_days_ahead = 366

// A run of days away. `detail` is none for someone who may not see it.
pub data Spell { key first: Date, last: Date, detail: Detail? }
pub data Detail { note: Text, recorded_by: Text }

export query upcoming(user: User, db: State, now: Now, number: GuideNumber) -> List<Spell> {
  var spells = List<Spell>()
  for row in db.away.all().under(number).from((number, calendar.day_at(now))) {
    day = row.key().1
    detail = access.absence(db, user, row.value()).map(absence => Detail {
      note: absence.note,
      recorded_by: account.name_of(db, absence.recorded_by),
    })

    if spells.last() is some(spell) and spell.last.plus_days(1) == day and spell.detail == detail {
      spells[spells.size - 1].last = day
    } else {
      spells.push(Spell { first: day, last: day, detail })
    }
  }

  spells
}

export mutation add(
  user: User,
  edit db: State,
  edit tx: Tx,
  number: GuideNumber,
  first: Date,
  last: Date?,
  note: Note,
) {
  guide = access.guide_to_act_for(db, user, number)
  (today, until) = (calendar.day_at(tx.now), last else first)
  if first < today { fail calls.invalid("That day has passed.", field: "first") }
  if until < first {
    fail calls.invalid("The last day is before the first.", field: "last")
  }

  if time.days_between(today, until) > max_days_ahead {
    fail calls.invalid("Days away can be recorded up to a year ahead.")
  }

  for day in first.through(until) {
    invariant every other: (GuideNumber, Date) {
      identical(db.away.row(other), (old db).away.row(other))
        or (other.0 == number and not db.has_drive_on(number, other.1))
    }

    if db.has_drive_on(number, day) {
      date = "{day.day} {time.month_names[day.month - 1]}"
      fail calls.invalid("{guide.name} has a drive on {date}. A clerk has to hand it on first.")
    }

    db.away.put((number, day), access.private_to(number, Absence { note, recorded_by: user.id }))
  }
}

// Days that have passed stay as they are, since drives were given out by them.
export mutation take_back(
  user: User,
  edit db: State,
  edit tx: Tx,
  number: GuideNumber,
  first: Date,
  last: Date,
) {
  _ = access.guide_to_act_for(db, user, number)
  today = calendar.day_at(tx.now)
  if last < today { fail calls.invalid("That day has passed.") }

  for key in db.away.all().under(number).keys() {
    invariant every other: (GuideNumber, Date) {
      identical(db.away.row(other), (old db).away.row(other))
        or (other.0 == number and db.away.row(other) is none)
    }

    if today <= key.1 and first <= key.1 <= last { db.away.remove(key) }
  }
}
