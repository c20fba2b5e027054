// The line as everyone sees it, with what explains each guide's place.
import time { Date }
import server/backend { Now, User }
import ../share/calendar { Shift }
import ../share/languages { Language }
import ./access
import ./drive { Drive, DriveNumber, Need, Pass, Reason }
import ./facts
import ./guides { Badge }
import ./rotation { Place }
import ./rounds
import ./state { GuideNumber, State }
import ./turns { Round }

// Why a guide still has a turn that the line has already reached.
pub type Holding = given_back | passed_over(Reason)

pub data Waiting {
  guide: Badge,
  round: Round,
  languages: List<Language>,
  is_away_today: Bool,
  drives_today: List<Shift>,
  holding: Holding?,
  turns_taken_early: Int,
}

pub data Line { today: Date, waiting: List<Waiting> }

// A place that's older than this is still kept, and the guide's own page has the reason.
const days_explained = 14

export query current(_: User, db: State, now: Now) -> Line {
  today = calendar.day_at(now)
  recent = drives_since(db, calendar.days_after(today, -days_explained))
  places = rotation.line(db).map(place => (place, holding(db, recent, place)))

  // Anyone who is further back than this is holding an old turn, and isn't where the line has got
  // to.
  oldest_round = rounds.current(db) - 1
  reached = places.first_where(((place, held)) => place.round >= oldest_round and held is none)?.0

  waiting = places.map(((place, held)) => {
    guide = access.guide(db, place.guide)
    Waiting {
      guide: Badge { number: place.guide, name: guide.name },
      round: place.round,
      languages: guide.languages,
      is_away_today: db.away.has((place.guide, today)),
      drives_today: shifts_driven(db, place.guide, today),
      holding: held,
      turns_taken_early: reached.map(front => turns_used_after(db, front, place.guide)) else 0,
    }
  })

  Line { today, waiting }
}

fn shifts_driven(db: State, guide: GuideNumber, day: Date) -> List<Shift> {
  Shift.all.filter(shift => db.is_driving(guide, Need { day, shift }))
}

// Returns them in the order that they were entered.
fn drives_since(db: State, day: Date) -> List<(DriveNumber, Drive)> {
  db.drives.all_by(it => it.day).from(day).to_list().sorted_by(row => row.0)
}

fn holding(db: State, recent: [(DriveNumber, Drive)], place: Place) -> Holding? {
  // A place that has been used is never shown as kept.
  claim if result is some(:passed_over(reason)) {
    any row in recent {
      row.1.ending is none
        and row.1.passed.has(Pass { guide: place.guide, reason })
        and not facts.has_drive_after(db, place.guide, row.0)
    }
  }

  if recent.any(row => row.1.guide == place.guide and row.1.round == place.round) {
    return :given_back
  }

  (number, reason) = try last_pass(recent, place)

  // A drive that they were given since may be for an earlier day, and so not be a recent one.
  if has_drive_after(db, place.guide, number) { return none }
  :passed_over(reason)
}

// The latest drive that stands and went past this place, and why it did.
fn last_pass(recent: [(DriveNumber, Drive)], place: Place) -> (DriveNumber, Reason)? {
  for (number, saved) in reverse recent {
    // If this drive passed them, it was at an earlier place that they no longer hold.
    if (saved.round, saved.guide) < (place.round, place.guide) { continue }

    // A drive that was taken by name doesn't mean that the line has reached anyone.
    if saved.need.asked_for is not none or saved.ending is not none { continue }
    if saved.passed.first_where(it => it.guide == place.guide) is some(pass) {
      return (number, pass.reason)
    }
  }

  none
}

fn has_drive_after(db: State, guide: GuideNumber, number: DriveNumber) -> Bool {
  claim result == facts.has_drive_after(db, guide, number)

  // If there is one, it's nearly always in their latest round, which saves listing the rest.
  latest = db.drives.all_by(it => it.turn).under(guide).reversed().limit(1).keys()
  if latest.any(later => later > number) { return true }
  db.drives.all_by(it => it.turn).under(guide).keys().any(later => later > number)
}

// A guide who is put back can be ahead of a turn that was first in line when it was used.
fn turns_used_after(db: State, front: Place, guide: Int) -> Int {
  first_round = if guide > front.guide { front.round } else { front.round + 1 }
  used = db.drives.all_by(it => it.turn).under(guide).from((guide, first_round)).values()
  used.count(saved => not saved.passed.is_empty())
}
