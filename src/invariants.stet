// What's true of the saved rows at every moment. A release tests this on the rows that it starts
// with, and the proofs of the rules in rules.stet rest on it.
import ./drive { DriveNumber }
import ./state { State }

pub spec fn is_valid(db: State) -> Bool {
  every number: DriveNumber {
    if db.drives.row(number) is some(drive) and drive.ending is none {
      not db.away.has((drive.guide, drive.need.day))
    }
  }
}

pub proof fn a_new_register_is_valid() { claim is_valid(State {}) }

pub fn drivers_are_not_away(before: State, after: State) -> Bool {
  after.drives.all_changes(before.drives, (_, _, now) => {
    drive = now else return true
    drive.ending is not none or not after.away.has((drive.guide, drive.need.day))
  })
    and after.away.all_changes(
      before.away,
      (key, _, now) => now is none or not after.has_drive_on(key.0, key.1),
    )
}
