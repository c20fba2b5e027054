// How a clerk enters a drive. Mutations run one at a time, so each sees every earlier booking.
part proofs/booking

import calls
import time { Date }
import server/backend { Now, Staff, Tx }
import ../share/calendar
import ./access
import ./counting
import ./drive { Drive, DriveNumber, Need, Party, Stamp }
import ./drives { PassedGuide }
import ./facts
import ./guides { Badge, badge }
import ./invariants
import ./rotation { Choice, Place }
import ./rounds
import ./state { Guide, GuideNumber, State }
import ./turns { Round }

pub type Preview = goes_to(guide: Badge, passed: List<PassedGuide>) | refused(reason: Text)

// What `enter` would do just now.
export query preview(_: Staff, db: State, now: Now, need: Need) -> Preview {
  choice = decide(db, need, calendar.day_at(now)) catch e { return :refused(e.message) }
  :goes_to(badge(db, choice.place.guide), drives.passed_guides(db, choice.passed))
}

export mutation enter(_: Staff, edit db: State, edit tx: Tx, need: Need, party: Party) -> Badge {
  give_out(edit db, tx, need, party)
}

// Gives a drive to the next guide who can take it, and returns who that is.
pub fn give_out(edit db: State, tx: Tx, need: Need, party: Party) -> Badge {
  // Any drive may make someone miss its round, and not just the one that tips it over.
  claim if succeeds { rounds.take_missed_turns(day: need.day) called }
  claim if succeeds { gave_out(old db, db, need, (old db).drives.size() + 1) }
  claim if succeeds {
    db.drives.row((old db).drives.size() + 1)?.guide == result.number
      and db.drives.row((old db).drives.size() + 1)?.party == party
  }

  claim if succeeds {
    db.drives.row((old db).drives.size() + 1) is some(saved)
      and facts.records_all_away(old db, saved.passed, need, saved.round, saved.guide)
  }

  claim succeeds
    == (is_bookable(need.day, calendar.day_at(tx.now))
      and any guide: GuideNumber { facts.can_take(old db, guide, need) })
  claim if succeeds and invariants.is_valid(old db) { invariants.is_valid(db) }
  claim if succeeds and invariants.is_valid(old db) {
    db.drives.row((old db).drives.size() + 1) is some(saved)
      and facts.only_those_due_miss(old db, db, saved.round, saved.need.day)
  }

  claim if succeeds { facts.only_drivers_and_absentees_lose(old db, db) }

  Choice { place, passed } = decide(db, need, calendar.day_at(tx.now))
  Place { guide, round } = place
  prove facts.can_take(db, guide, need)
  entered = Stamp { user_id: tx.user_id, at: tx.now }
  number = db.drives.size() + 1
  db.drives.insert(number, Drive { party, need, guide, round, passed, entered })

  _ = db.guides.update(guide, it => it.turns.use(round))
  spec given = db
  rounds.take_missed_turns(edit db, round, need.day)
  proof counting.goes_by_only_as_turns_go(given, db, round, need.day)
  proof counting.goes_by_only_as_turns_go(db, given, round, need.day)
  prove every other: GuideNumber {
    facts.is_away_for_most(given, other, round) == facts.is_away_for_most(db, other, round)
  } by {
    counting.turns_dont_move_drives(given, db, other, round)
  }

  prove every other: GuideNumber {
    facts.is_due_to_miss(given, given, other, round, need.day)
      == facts.is_due_to_miss(old db, db, other, round, need.day)
  }

  prove takes_just_these_turns(old db, db, guide, round, need.day)
  proof passes_stay_true(old db, db, number)
  prove if invariants.is_valid(old db) {
    invariants.is_valid(db) and facts.only_those_due_miss(old db, db, round, need.day)
  } by {
    stays_valid(old db, db, need, number)
  }

  badge(db, guide)
}

fn decide(db: State, need: Need, today: Date) -> Choice {
  if need.day < today { fail calls.invalid("That day has passed.") }
  if time.days_between(today, need.day) > calendar.booking_days {
    fail calls.invalid("Drives can be entered up to {calendar.booking_days} days ahead.")
  }

  rotation.choose(db, need) else fail calls.invalid(refusal(db, need))
}

// Says why nobody can take a drive.
fn refusal(db: State, need: Need) -> Text {
  language = need.language?.label else ""
  number = need.asked_for else {
    who = if need.language is none { "" } else { " who speaks {language}" }
    return "No guide{who} is free that {need.shift.name}."
  }

  name = access.guide(db, number).name
  match rotation.obstacle(db, number, need) {
    some(:away) => "{name} is away that day."
    some(:driving) => "{name} already has a drive that {need.shift.name}."
    some(:excused) => "{name} can't come that {need.shift.name}."
    some(:language) => "{name} doesn't speak {language}."
    some(:by_name) | none => "{name} isn't in the line."
  }
}
