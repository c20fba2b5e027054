// The order of the line, and whom a drive goes to.
import ./drive { Need, Pass, Reason, duty }
import ./state { GuideNumber, State }
import ./turns { Round }

// A guide's next turn, which is their place in the line.
pub data Place { round: Round, guide: GuideNumber }

fn Place.order(self) -> (Round, GuideNumber) { (@round, @guide) }

pub fn line(db: State) -> List<Place> {
  claim every place: Place {
    result.has(place)
      == (db.guides.row(place.guide) is some(guide)
        and not guide.has_left
        and guide.turns.next() == place.round)
  }

  working = db.guides.all().to_list().filter(row => not row.1.has_left)
  places = working.map(row => Place { round: row.1.turns.next(), guide: row.0 })
  places.sorted_by(place => place.order())
}

// Returns what stops a guide from getting this drive, or none if nothing does.
pub fn obstacle(db: State, guide: GuideNumber, need: Need) -> Reason? {
  if need.asked_for is some(wanted) and wanted != guide { return :by_name }
  if db.away.has((guide, need.day)) { return :away }
  if db.drives.count_by(it => it.duty, duty(guide, need)) > 0 { return :driving }
  if db.drives.count_by(it => it.excused, duty(guide, need)) > 0 { return :excused }
  if need.language is some(language) and db.guides.get(guide)?.languages.has(language) != true {
    return :language
  }

  none
}

pub data Choice { place: Place, passed: List<Pass> }

// Finds the first guide in the line who can take a drive, and why each one ahead of them can't.
pub fn choose(db: State, need: Need) -> Choice? {
  // A drive is only turned away if nobody can take it.
  claim (result is none)
    == (every place in line(db) { obstacle(db, place.guide, need) is not none })
  claim if result is some(choice) {
    line(db).has(choice.place) and obstacle(db, choice.place.guide, need) is none
  }

  claim if result is some(choice) {
    every place in line(db) {
      if place.order() < choice.place.order() {
        obstacle(db, place.guide, need) is some(reason)
          and choice.passed.has(Pass { guide: place.guide, reason })
      }
    }
  }

  waiting = line(db)
  able = waiting.filter(place => obstacle(db, place.guide, need) is none)
  first = try able.min_by(place => place.order())
  ahead = waiting.filter(place => place.order() < first.order())
  passed = ahead.filter_map(place => Pass {
    guide: place.guide,
    reason: try obstacle(db, place.guide, need),
  })

  Choice { place: first, passed }
}
