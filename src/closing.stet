// An officer closes a month, to pay the guides. That saves only who did it, when, and the
// allowance, since the rules then keep everything else that its sheet is worked out from as it is.
import calls { Seen }
import time { Date, YearMonth }
import server/backend { Now, Staff, Tx }
import ../share/calendar { month_name }
import ./attention
import ./drive { DriveNumber, Stamp }
import ./facts
import ./pay { Sheet }
import ./roles
import ./state { Closing, State }

export mutation close(staff: Staff, edit db: State, edit tx: Tx, seen: Seen<Sheet>) {
  roles.check_officer(staff.role)
  month = seen.value.month
  if refusal(db, month, calendar.day_at(tx.now)) is some(why) { fail calls.invalid(why) }
  seen.check_unchanged(pay.sheet_for(db, month))
  stamp = Stamp { user_id: tx.user_id, at: tx.now }
  db.closed.insert(month, Closing { stamp, allowance: db.allowance })
}

// Why `close` would refuse an officer just now.
export query obstacle(_: Staff, db: State, now: Now, month: YearMonth) -> Text? {
  refusal(db, month, calendar.day_at(now))
}

fn refusal(db: State, month: YearMonth, today: Date) -> Text? {
  claim (result is none)
    == (month.last_day() < today
      and facts.is_next_to_close(db, month)
      and every number: DriveNumber { not facts.needs_attention(db, number, month, today) })

  name = month_name(month)
  if db.closed.has(month) { return "{name} is already closed." }
  if month >= today.year_month() { return "{name} hasn't ended yet." }
  next = db.next_to_close() else return "There's nothing to close before the first drive."
  if month < next { return "There's nothing to close before the first drive." }
  if month > next {
    return "{month_name(next)} is still open, and has to be closed first."
  }

  waiting = attention.numbers(db, month, today).size
  if waiting == 0 { return none }
  "{name} can't be closed while {waiting.with_noun("drive needs", "drives need")} attention."
}
