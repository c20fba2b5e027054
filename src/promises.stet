// What the staff's exports do with their arguments, which `State.rules` can't see. Nothing calls
// this code. If these claims were on the exports, the rules' proofs couldn't look inside them.
import server/backend { Staff, Tx }
import ../share/calendar
import ./booking
import ./canceling
import ./drive { DriveNumber, Need, Party }
import ./facts
import ./guides { Badge }
import ./leaving
import ./state { GuideNumber, State }

pub fn enter(staff: Staff, edit db: State, edit tx: Tx, need: Need, party: Party) -> Badge {
  claim succeeds
    == (booking.is_bookable(need.day, calendar.day_at(tx.now))
      and any guide: GuideNumber { facts.can_take(old db, guide, need) })
  claim if succeeds { adds_drive(old db, db, need, party, result.number) }

  booking.enter(staff, edit db, edit tx, need, party)
}

// The visitors still get their drive, in the same shift and language, from someone else.
pub fn hand_on(staff: Staff, edit db: State, edit tx: Tx, number: DriveNumber) -> Badge {
  claim if succeeds {
    (old db).drives.row(number) is some(was)
      and db.drives.row(number)?.ending?.kind == :handed_on
      and adds_drive(old db, db, Need { ..was.need, asked_for: none }, was.party, result.number)
      and result.number != was.guide
  }

  canceling.hand_on(staff, edit db, edit tx, number)
}

// No visitors are left with a guide who isn't coming.
pub fn take_off(staff: Staff, edit db: State, edit tx: Tx, number: GuideNumber) {
  claim if succeeds {
    not facts.is_in_line(db, number)
      and not facts.has_drive_from(db, number, calendar.day_at(tx.now))
  }

  leaving.take_off(staff, edit db, edit tx, number)
}

// The register's next line is a drive for just this need and party, with this guide.
spec fn adds_drive(
  before: State,
  after: State,
  need: Need,
  party: Party,
  guide: GuideNumber,
) -> Bool {
  after.drives.row(before.drives.size() + 1) is some(saved)
    and saved.need == need
    and saved.party == party
    and saved.guide == guide
    and saved.ending is none
}
