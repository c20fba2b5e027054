// What a clerk does when a drive doesn't go as it was entered. A drive's details never change, so
// its number says all that the clerk saw.
import calls
import server/backend { Staff, Tx }
import ../share/calendar
import ./access
import ./booking
import ./drive { Drive, DriveNumber, Ending, EndingKind, Need, Stamp }
import ./facts
import ./guides { Badge }
import ./invariants
import ./rounds
import ./state { State }

// The drive won't happen, so its guide gets their turn back.
export mutation cancel(staff: Staff, edit db: State, edit tx: Tx, number: DriveNumber) {
  saved = standing_drive(db, number)
  if not access.may_cancel(staff.role, saved.need.day, calendar.day_at(tx.now)) {
    fail calls.forbidden("That day has passed, so only an officer can cancel this drive.")
  }

  end(edit db, tx, number, saved, :canceled)
  rounds.reopen(edit db, saved.round)
}

// The guide can't come, so they get their turn back, and the next guide who can go takes the drive.
export mutation hand_on(_: Staff, edit db: State, edit tx: Tx, number: DriveNumber) -> Badge {
  saved = standing_drive(db, number)
  end(edit db, tx, number, saved, :handed_on)
  spec ended = db
  taker = booking.give_out(edit db, tx, Need { ..saved.need, asked_for: none }, saved.party)
  prove facts.is_excused(ended, saved.guide, saved.need)
  prove if invariants.is_valid(old db) {
    identical(db.guides.row(saved.guide), ended.guides.row(saved.guide))
  }

  prove facts.only_drivers_and_absentees_lose(old db, db)
  taker
}

fn standing_drive(db: State, number: DriveNumber) -> Drive {
  saved = db.drives.get(number) else fail calls.not_found("There's no such drive.")
  match saved.ending?.kind {
    some(:canceled) => fail calls.invalid("That drive has already been canceled.")
    some(:handed_on) => fail calls.invalid("That drive has already been handed on.")
    none => saved
  }
}

fn end(edit db: State, tx: Tx, number: DriveNumber, saved: Drive, kind: EndingKind) {
  ending = Ending { kind, stamp: Stamp { user_id: tx.user_id, at: tx.now } }
  db.drives.put(number, Drive { ..saved, ending })
  _ = db.guides.update(saved.guide, guide => guide.turns.give_back(saved.round))
}
