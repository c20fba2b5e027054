// What a clerk does when a drive doesn't go as it was entered. A drive's details never change, so
// its number says all that the clerk saw.
part proofs/canceling

import calls
import server/backend { Staff, Tx }
import ../share/calendar
import ./access
import ./booking
import ./drive { Drive, DriveNumber, Ending, EndingKind, Need, Stamp }
import ./facts
import ./guides { Badge }
import ./invariants
import ./roles { Role }
import ./rounds
import ./state { GuideNumber, State }
import ./turns { Round }

// The drive won't happen, so its guide gets their turn back.
export mutation cancel(staff: Staff, edit db: State, edit tx: Tx, number: DriveNumber) {
  claim succeeds
    == ((old db).drives.row(number) is some(was)
      and was.ending is none
      and was.mark is none
      and (staff.role >= Role.officer.rank()
        or (staff.role >= Role.clerk.rank() and was.need.day >= calendar.day_at(tx.now))))
  claim if succeeds { db.drives.row(number)?.ending?.kind == :canceled }

  saved = drive_to_end(db, number)
  if not access.may_cancel(staff.role, saved.need.day, calendar.day_at(tx.now)) {
    fail calls.forbidden("That day has passed, so only an officer can cancel this drive.")
  }

  end(edit db, tx, number, saved, :canceled)
  spec ended = db
  rounds.return_missed_turns(edit db, saved.round)
  prove if invariants.is_valid(old db) {
    invariants.is_valid(db) and only_gives_back(old db, db, saved.round)
  } by {
    canceling_keeps_the_rules(old db, ended, db, number, saved)
  }
}

// The guide can't come, so they get their turn back, and the next guide who can go takes the drive.
export mutation hand_on(_: Staff, edit db: State, edit tx: Tx, number: DriveNumber) -> Badge {
  saved = drive_to_end(db, number)
  end(edit db, tx, number, saved, :handed_on)
  spec ended = db
  taker = booking.give_out(edit db, tx, Need { ..saved.need, asked_for: none }, saved.party)
  prove if invariants.is_valid(old db) {
    facts.is_open(db, saved.guide, saved.round)
      and facts.places_are_kept(old db, db)
      and facts.only_ended_drives_give_turns(old db, db)
      and facts.only_drivers_and_absentees_lose(old db, db)
      and facts.all_who_are_due_miss(old db, db)
      and db.drives.row(ended.drives.size() + 1) is some(given)
      and facts.only_those_due_miss(old db, db, given.round, given.need.day)
  } by {
    handing_on_keeps_the_rules(old db, ended, db, number, saved, ended.drives.size() + 1)
  }

  taker
}

fn drive_to_end(db: State, number: DriveNumber) -> Drive {
  saved = access.standing_drive(db, number)
  if saved.mark is not none {
    fail calls.invalid("That drive has gone out, so it can't be canceled or handed on.")
  }

  saved
}

fn end(edit db: State, tx: Tx, number: DriveNumber, saved: Drive, kind: EndingKind) {
  proved require identical(db.drives.row(number), some(saved)) and saved.ending is none
  claim was_ended(old db, db, number, kind)
  claim if invariants.is_valid(old db) { invariants.is_valid(db) }

  ending = Ending { kind, stamp: Stamp { user_id: tx.user_id, at: tx.now } }
  db.drives.put(number, Drive { ..saved, ending })
  _ = db.guides.update(saved.guide, guide => guide.turns.give_back(saved.round))
}
