// How a clerk enters a drive. Mutations run one at a time, so each sees every earlier booking.
import calls
import time { Date }
import server/backend { Now, Staff, Tx }
import ../share/calendar
import ./access
import ./drive { Drive, DriveNumber, Need, Party, Stamp }
import ./drives { PassedGuide }
import ./facts
import ./guides { Badge, badge }
import ./rotation { Choice, Place }
import ./rounds
import ./state { Guide, GuideNumber, State }

pub type Preview = goes_to(guide: Badge, passed: List<PassedGuide>) | refused(reason: Text)

// What `enter` would do just now.
export query preview(_: Staff, db: State, now: Now, need: Need) -> Preview {
  choice = decide(db, need, calendar.day_at(now)) catch e { return :refused(e.message) }
  :goes_to(badge(db, choice.place.guide), drives.passed_guides(db, choice.passed))
}

export mutation enter(_: Staff, edit db: State, edit tx: Tx, need: Need, party: Party) -> Badge {
  give_out(edit db, tx, need, party)
}

// Gives a drive to the next guide who can take it, and returns who that is.
pub fn give_out(edit db: State, tx: Tx, need: Need, party: Party) -> Badge {
  // Any drive may make someone miss its round, and not just the one that tips it over.
  claim if succeeds { rounds.close(day: need.day) called }
  claim if succeeds { gave_out(old db, db, need, (old db).drives.size() + 1) }

  Choice { place, passed } = decide(db, need, calendar.day_at(tx.now))
  Place { guide, round } = place
  entered = Stamp { user_id: tx.user_id, at: tx.now }
  number = db.drives.size() + 1
  db.drives.insert(number, Drive { party, need, guide, round, passed, entered })

  _ = db.guides.update(guide, it => it.turns.use(round))
  rounds.close(edit db, round, need.day)
  proof passes_stay_true(old db, db, number)
  badge(db, guide)
}

fn decide(db: State, need: Need, today: Date) -> Choice {
  if need.day < today { fail calls.invalid("That day has passed.") }
  if time.days_between(today, need.day) > calendar.booking_days {
    fail calls.invalid("Drives can be entered up to {calendar.booking_days} days ahead.")
  }

  rotation.choose(db, need) else fail calls.invalid(refusal(db, need))
}

// Says why nobody can take a drive.
fn refusal(db: State, need: Need) -> Text {
  language = need.language?.label else ""
  number = need.asked_for else {
    who = if need.language is none { "" } else { " who speaks {language}" }
    return "No guide{who} is free that {need.shift.name}."
  }

  name = access.guide(db, number).name
  match rotation.obstacle(db, number, need) {
    some(:away) => "{name} is away that day."
    some(:driving) => "{name} already has a drive that {need.shift.name}."
    some(:excused) => "{name} can't come that {need.shift.name}."
    some(:language) => "{name} doesn't speak {language}."
    some(:by_name) | none => "{name} isn't in the line."
  }
}

// All that the rules need to know of a drive that was given out, and saved under `number`.
spec fn gave_out(before: State, after: State, need: Need, number: DriveNumber) -> Bool {
  after.drives.differs_only_at(before.drives, number)
    and after.drives.row(number) is some(saved)
    and saved.need == need
    and saved.ending is none
    and not facts.is_driving(before, saved.guide, need)
    and not facts.is_excused(before, saved.guide, need)
    and uses_next_turn(before, after, saved)
    and others_keep_their_places(before, after, saved)
    and facts.explains_all_ahead(after, saved.passed, saved.need, saved.round, saved.guide)
    and facts.lists_only_those_ahead(after, saved.passed, saved.round, saved.guide)
}

spec fn uses_next_turn(before: State, after: State, saved: Drive) -> Bool {
  before.guides.row(saved.guide)?.turns.next() == saved.round
    and after.guides.row(saved.guide) is some(now)
    and now.turns.next() > saved.round
    and facts.has_driven(after, saved.guide, saved.round)
}

spec fn others_keep_their_places(before: State, after: State, saved: Drive) -> Bool {
  every other: GuideNumber {
    other == saved.guide or match (before.guides.row(other), after.guides.row(other)) {
      (some(was), some(now)) => identical(now, Guide { ..was, turns: now.turns })
        and now.turns.next() == was.turns.next()
        and (facts.is_away(before, other, saved.need.day) or identical(was, now))
      (was, now) => was is none and now is none
    }
  }
}

proof fn passes_stay_true(before: State, after: State, number: DriveNumber) {
  require after.drives.differs_only_at(before.drives, number), before.drives.row(number) is none
  require identical(after.away, before.away)
  require after.drives.row(number) is some(saved)
    and uses_next_turn(before, after, saved)
    and others_keep_their_places(before, after, saved)
    and facts.explains_all_ahead(before, saved.passed, saved.need, saved.round, saved.guide)
    and facts.lists_only_those_ahead(before, saved.passed, saved.round, saved.guide)
  claim after.drives.row(number) is some(saved)
    and facts.explains_all_ahead(after, saved.passed, saved.need, saved.round, saved.guide)
  claim after.drives.row(number) is some(saved)
    and facts.lists_only_those_ahead(after, saved.passed, saved.round, saved.guide)
}
