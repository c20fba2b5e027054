// The order of the line, and whom a drive goes to.
import ./drive { Need, Pass, Reason }
import ./facts
import ./state { GuideNumber, State }
import ./turns { Round }

// A guide's next turn, which is their place in the line.
pub data Place { round: Round, guide: GuideNumber }

fn Place.order(self) -> (Round, GuideNumber) { (@round, @guide) }

pub fn line(db: State) -> List<Place> {
  claim result.strictly_sorted((a, b) => a.order() < b.order())
  claim every place: Place {
    result.has(place)
      == (db.guides.row(place.guide) is some(guide)
        and not guide.has_left
        and guide.turns.next() == place.round)
  }

  working = db.guides.all().to_list().filter(row => not row.1.has_left)
  places = working.map(row => Place { round: row.1.turns.next(), guide: row.0 })
  places.sorted_by(place => place.order())
}

// Returns what stops a guide from getting this drive, or none if nothing does.
pub fn obstacle(db: State, guide: GuideNumber, need: Need) -> Reason? {
  claim if result is some(reason) {
    facts.is_true(db, Pass { guide, reason }, need)
  } else {
    every reason: Reason { not facts.is_true(db, Pass { guide, reason }, need) }
  }

  claim if need.asked_for is none and facts.is_away(db, guide, need.day) { result == :away }

  if need.asked_for is some(wanted) and wanted != guide { return :by_name }
  if db.away.has((guide, need.day)) { return :away }
  if db.is_driving(guide, need) { return :driving }
  if db.is_excused(guide, need) { return :excused }
  if need.language is some(language) and db.guides.get(guide)?.languages.has(language) != true {
    return :language
  }

  none
}

pub data Choice { place: Place, passed: List<Pass> }

// Finds the first guide in the line who can take a drive, and why each one ahead of them can't.
pub fn choose(db: State, need: Need) -> Choice? {
  // A drive is only turned away if nobody can take it.
  claim (result is none)
    == (every place in line(db) { obstacle(db, place.guide, need) is not none })
  claim (result is not none) == any guide: GuideNumber { facts.can_take(db, guide, need) }
  claim if result is some(choice) {
    line(db).has(choice.place) and obstacle(db, choice.place.guide, need) is none
  }

  claim if result is some(choice) {
    every place in line(db) {
      if place.order() < choice.place.order() {
        obstacle(db, place.guide, need) is some(reason)
          and choice.passed.has(Pass { guide: place.guide, reason })
      }
    }
  }

  claim if result is some(Choice { place, passed }) {
    facts.explains_all_ahead(db, passed, need, place.round, place.guide)
  }

  claim if result is some(Choice { place, passed }) {
    facts.lists_only_those_ahead(db, passed, place.round, place.guide)
  }

  claim if result is some(Choice { place, passed }) {
    facts.records_all_away(db, passed, need, place.round, place.guide)
  }

  waiting = line(db)
  prove every guide: GuideNumber {
    if db.guides.row(guide) is some(them) and not them.has_left {
      waiting.has(Place { round: them.turns.next(), guide })
    }
  }

  able = waiting.filter(place => obstacle(db, place.guide, need) is none)
  first = try able.min_by(place => place.order())
  ahead = waiting.filter(place => place.order() < first.order())
  passed = ahead.filter_map(place => Pass {
    guide: place.guide,
    reason: try obstacle(db, place.guide, need),
  })

  prove ahead.strictly_sorted((a, b) => a.order() < b.order())
  prove every place in ahead { obstacle(db, place.guide, need) is not none }
  prove passed.size == ahead.size
  prove every i, pass in passed { pass.guide == ahead[i].guide }
  prove every pass in passed { facts.is_true(db, pass, need) }
  prove every place in ahead { waiting.has(place) and place.order() < first.order() }
  prove every other: GuideNumber {
    if db.guides.row(other) is some(them) and facts.is_ahead(db, other, first.round, first.guide) {
      ahead.has(Place { round: them.turns.next(), guide: other })
    }
  }

  Choice { place: first, passed }
}
