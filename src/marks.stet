// Marking that a drive has left the gate, which is what earns its guide a fee.
import calls
import time { Date, YearMonth }
import server/backend { Staff, Tx }
import ../share/calendar
import ./access
import ./drive { Drive, DriveNumber, RemovedMark, Stamp }
import ./facts
import ./roles { Role }
import ./state { State }

export mutation mark(staff: Staff, edit db: State, edit tx: Tx, number: DriveNumber) {
  saved = access.standing_drive(db, number)
  if saved.mark is none { put_mark(staff.role, edit db, tx, number, saved) }
}

// Skips the drives that have ended or been marked since they were shown, and returns how many it
// marked.
export mutation mark_all(
  staff: Staff,
  edit db: State,
  edit tx: Tx,
  numbers: List<DriveNumber>,
) -> Int {
  claim identical(db, State { ..old db, drives: db.drives })
  claim every number: DriveNumber {
    identical(db.drives.row(number), (old db).drives.row(number))
      or (numbers.has(number) and was_marked(old db, db, number, staff.role, tx))
  }

  claim if succeeds {
    every number in numbers { is_marked_or_ended(db, number) }
  }

  var count = 0
  for done, number in numbers {
    invariant every earlier in numbers[..done] { is_marked_or_ended(db, earlier) }
    invariant identical(db, State { ..old db, drives: db.drives })
    invariant every other: DriveNumber {
      identical(db.drives.row(other), (old db).drives.row(other))
        or (numbers.has(other) and was_marked(old db, db, other, staff.role, tx))
    }

    saved = access.drive(db, number)
    if saved.ending is not none or saved.mark is not none { continue }
    put_mark(staff.role, edit db, tx, number, saved)
    count += 1
  }

  count
}

fn put_mark(rank: Int, edit db: State, tx: Tx, number: DriveNumber, saved: Drive) {
  today = calendar.day_at(tx.now)
  if saved.need.day > today {
    fail calls.invalid("That drive is for a later day, so it can't have gone out yet.")
  }

  if not access.may_mark(rank, saved.need.day, today) {
    fail calls.forbidden("That day has passed, so only an officer can mark its drives.")
  }

  // Every drive that stands when its month is closed has been paid for, so this takes a clock that
  // was set back.
  if db.is_settled(saved.taken_back_in else saved.need.day.year_month()) {
    fail calls.invalid(
      "That drive was entered after its month was closed, so it can't be paid for."
    )
  }

  stamp = Stamp { user_id: tx.user_id, at: tx.now }
  db.drives.put(number, Drive { ..saved, mark: stamp, taken_back_in: none })
}

// The drive could be marked by someone of this rank, and that's all that has happened to it.
pub spec fn was_marked(
  before: State,
  after: State,
  number: DriveNumber,
  rank: Int,
  tx: Tx,
) -> Bool {
  before.drives.row(number) is some(saved)
    and saved.mark is none
    and can_be_marked(before, saved, rank, calendar.day_at(tx.now))
    and identical(
      after.drives.row(number),
      some(Drive { ..saved, mark: Stamp { user_id: tx.user_id, at: tx.now }, taken_back_in: none }),
    )
}

spec fn is_marked_or_ended(db: State, number: DriveNumber) -> Bool {
  db.drives.row(number) is some(saved) and (saved.mark is not none or saved.ending is not none)
}

pub spec fn can_be_marked(db: State, saved: Drive, rank: Int, today: Date) -> Bool {
  saved.ending is none
    and saved.need.day <= today
    and rank >= (if saved.need.day == today { Role.clerk.rank() } else { Role.officer.rank() })
    and not facts.is_settled(db, saved.taken_back_in else saved.need.day.year_month())
}

export mutation remove(staff: Staff, edit db: State, edit tx: Tx, number: DriveNumber) {
  roles.check_officer(staff.role)
  saved = access.standing_drive(db, number)
  marked = saved.mark else fail calls.invalid("That drive isn't marked as gone out.")
  removal = RemovedMark { marked, removed: Stamp { user_id: tx.user_id, at: tx.now } }
  db.drives.put(number, Drive {
    ..saved,
    mark: none,
    removed_marks: saved.removed_marks + [removal],
    taken_back_in: if db.is_settled(saved.need.day.year_month()) {
      correcting_month(db)
    } else {
      none
    },
  })
}

fn correcting_month(db: State) -> YearMonth {
  db.next_to_close() else panic("a month is closed only once the next has begun")
}
