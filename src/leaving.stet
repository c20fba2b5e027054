// An officer takes a guide off the line, or puts them back. Their number and their drives stay.
import calls
import time { Date }
import server/backend { Staff, Tx }
import ../share/calendar
import ./access
import ./facts
import ./roles
import ./rounds
import ./state { Guide, GuideNumber, State }

export mutation take_off(staff: Staff, edit db: State, edit tx: Tx, number: GuideNumber) {
  roles.check_officer(staff.role)
  guide = access.guide(db, number)
  today = calendar.day_at(tx.now)
  if db.has_gone_out(number, today) {
    fail calls.invalid("{guide.name} went out on a drive today. Wait until tomorrow.")
  }

  if has_drive_from(db, number, today) {
    fail calls.invalid(
      "{guide.name} has a drive today or later. Hand it on first, or wait until it's past."
    )
  }

  db.guides.put(number, Guide { ..guide, has_left: true })
}

fn has_drive_from(db: State, guide: GuideNumber, first: Date) -> Bool {
  claim result == facts.has_drive_from(db, guide, first)

  standing = db.drives.all_by(it => it.turn).under(guide).values()
  prove every drive in standing { drive.guide == guide and drive.ending is none }
  standing.any(drive => drive.need.day >= first)
}

export mutation put_back(staff: Staff, edit db: State, number: GuideNumber) {
  roles.check_officer(staff.role)
  var guide = access.guide(db, number)
  if not guide.has_left { fail calls.invalid("{guide.name} is already in the line.") }
  guide.has_left = false
  guide.turns.keep_only(rounds.open_to_joiners(db))
  db.guides.put(number, guide)
}
