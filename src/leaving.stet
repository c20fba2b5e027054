// An officer takes a guide off the line, or puts them back. Their number and their drives stay.
import calls
import server/backend { Staff, Tx }
import ../share/calendar
import ./access
import ./roles
import ./rounds
import ./state { Guide, GuideNumber, State }

export mutation take_off(staff: Staff, edit db: State, edit tx: Tx, number: GuideNumber) {
  roles.check_officer(staff.role)
  guide = access.guide(db, number)
  coming = db.drives.all_by(it => it.day).from(calendar.day_at(tx.now)).values()
  if coming.any(drive => drive.guide == number and drive.ending is none) {
    fail calls.invalid(
      "{guide.name} has a drive today or later. Hand it on first, or wait until it's past."
    )
  }

  db.guides.put(number, Guide { ..guide, has_left: true })
}

export mutation put_back(staff: Staff, edit db: State, number: GuideNumber) {
  roles.check_officer(staff.role)
  var guide = access.guide(db, number)
  if not guide.has_left { fail calls.invalid("{guide.name} is already in the line.") }
  guide.has_left = false
  guide.turns.skip_to(rounds.current(db))
  db.guides.put(number, guide)
}
