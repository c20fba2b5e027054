// Closing a month, and keeping its sheet as it was closed.
part of rules

pub fn on_pay(before: State, after: State, edit tx: Tx) {
  kept_closing = tx.keeps_rule(
    "a month is closed in its turn, once it has ended and nothing needs attention",
    months_close_when_due(before, after, tx),
  )
  proved require kept_closing

  kept_allowance = tx.keeps_rule(
    "a month is closed with the allowance that's in force",
    months_close_with_the_allowance(before, after),
  )
  proved require kept_allowance

  kept_closed =
    tx.keeps_rule("a closed month's figures never change", closed_months_are_kept(before, after))
  proved require kept_closed

  kept_corrections = tx.keeps_rule(
    "only the earliest open month takes pay back, and only for a closed one",
    corrections_are_due(before, after),
  )
  proved require kept_corrections

  // This is only proved, and never runs.
  proved require tx.skips_proof or facts.closed_sheets_are_kept(before, after)
}

fn months_close_when_due(before: State, after: State, tx: Tx) -> Bool {
  today = calendar.day_at(tx.now)
  after.closed.all_changes(before.closed, (month, was, now) => {
    (none, some(closing)) = (was, now) else return true
    closing.stamp == Stamp { user_id: tx.user_id, at: tx.now }
      and month.last_day() < today
      and before.next_to_close() == month
      and attention.numbers(before, month, today).is_empty()
  })
}

fn months_close_with_the_allowance(before: State, after: State) -> Bool {
  after.closed.all_changes(before.closed, (_, was, now) => {
    (none, some(closing)) = (was, now) else return true
    closing.allowance == before.allowance
  })
}

// Nothing changes that a closed month's sheet is worked out from.
fn closed_months_are_kept(before: State, after: State) -> Bool {
  after.closed.all_old_rows(before.closed, _ => false)
    and after.fees.all_changes(
      before.fees,
      (start, _, _) => not before.is_settled(start.year_month()),
    )
    and after.drives.all_changes(
      before.drives,
      (_, was, now) => closed_sheets_with(before, was) == closed_sheets_with(before, now),
    )
}

// The month that paid for a drive and the one that took that back, where those are closed.
fn closed_sheets_with(db: State, drive: Drive?) -> (YearMonth?, YearMonth?) {
  (if_closed(db, drive?.earned_in()), if_closed(db, drive?.taken_back_in))
}

fn if_closed(db: State, month: YearMonth?) -> YearMonth? {
  if db.is_settled(try month) { month } else { none }
}

fn corrections_are_due(before: State, after: State) -> Bool {
  after.drives.all_changes(before.drives, (_, was, now) => {
    drive = now else return true
    if drive.taken_back_in is none or drive.taken_back_in == was?.taken_back_in { return true }
    before.is_settled(drive.need.day.year_month()) and drive.taken_back_in == before.next_to_close()
  })
}
