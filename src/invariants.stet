// What's true of the saved rows at every moment. A release tests this on the rows that it starts
// with, and the proofs of the rules in rules/ rest on it.
import ./drive { Drive, DriveNumber }
import ./facts
import ./state { GuideNumber, State }
import ./turns { Round }

pub spec fn is_valid(db: State) -> Bool {
  opaque
  (every number: DriveNumber { drive_is_valid(db, number) })
    and (every key: (Round, GuideNumber) {
      db.missed.row(key) is none or is_used(db, key.1, key.0)
    })
}

// A drive's guide isn't away that day, and its turn isn't open, missed or used by another drive.
pub spec fn drive_is_valid(db: State, number: DriveNumber) -> Bool {
  drive = db.drives.row(number) else return true
  drive.ending is not none
    or (not facts.is_away(db, drive.guide, drive.need.day)
      and is_used(db, drive.guide, drive.round)
      and db.missed.row((drive.round, drive.guide)) is none
      and every other: DriveNumber {
        if facts.takes_turn(db, other, drive.guide, drive.round) { other == number }
      })
}

spec fn is_used(db: State, guide: GuideNumber, round: Round) -> Bool {
  db.guides.row(guide)?.turns.is_open(round) == false
}

pub proof fn a_new_register_is_valid() { claim is_valid(State {}) }

pub fn drivers_are_not_away(before: State, after: State) -> Bool {
  after.drives.all_new_values(
    before.drives,
    drive => (drive.ending is none, drive.guide, drive.need.day),
    ((is_standing, guide, day)) => not is_standing or not after.away.has((guide, day)),
  )
    and after.away.all_changes(
      before.away,
      (key, _, now) => now is none or not after.has_drive_on(key.0, key.1),
    )
}

pub fn marked_drives_stand(before: State, after: State) -> Bool {
  after.drives.all_changes(before.drives, (_, _, now) => now?.mark is none or now?.ending is none)
}

// This reads every row, so it's only for a start.
pub fn all_rows_are_valid(db: State) -> Bool {
  claim result == is_valid(db)

  for row in db.drives.all() {
    Drive { guide, round, need, ending, .. } = row.value()
    if ending is not none { continue }
    if db.away.has((guide, need.day)) or db.missed.has((round, guide)) { return false }
    if db.guides.get(guide)?.turns.is_open(round) != false { return false }
    if not has_no_second_drive_in_round(db, guide, round) { return false }
  }

  for row in db.missed.all() {
    (round, guide) = row.key()
    if db.guides.get(guide)?.turns.is_open(round) != false { return false }
  }

  true
}

fn has_no_second_drive_in_round(db: State, guide: GuideNumber, round: Round) -> Bool {
  claim result == every first: DriveNumber {
    every second: DriveNumber {
      if facts.takes_turn(db, first, guide, round) and facts.takes_turn(db, second, guide, round) {
        first == second
      }
    }
  }

  db.drives.count_by(it => it.turn, (guide, round)) <= 1
}

// A reason's owner decides who may read it.
pub fn reasons_are_filed_rightly(before: State, after: State) -> Bool {
  after.away.all_changes(before.away, (key, _, now) => now is none or now?.owner == "{key.0}")
}
