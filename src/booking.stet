// How a clerk enters a drive. Mutations run one at a time, so each sees every earlier booking.
import calls
import time { Date }
import server/backend { Now, Staff, Tx }
import ../share/calendar
import ./access
import ./drive { Drive, Need, Party, Stamp }
import ./drives { PassedGuide }
import ./guides { Badge, badge }
import ./rotation { Choice, Place }
import ./rounds
import ./state { Guide, GuideNumber, State }

pub type Preview = goes_to(guide: Badge, passed: List<PassedGuide>) | refused(reason: Text)

// What `enter` would do just now.
export query preview(_: Staff, db: State, now: Now, need: Need) -> Preview {
  choice = decide(db, need, calendar.day_at(now)) catch e { return :refused(e.message) }
  :goes_to(badge(db, choice.place.guide), drives.passed_guides(db, choice.passed))
}

export mutation enter(_: Staff, edit db: State, edit tx: Tx, need: Need, party: Party) -> Badge {
  give_out(edit db, tx, need, party)
}

// Gives a drive to the next guide who can take it, and returns who that is.
pub fn give_out(edit db: State, tx: Tx, need: Need, party: Party) -> Badge {
  // Any drive may make someone miss its round, and not just the one that tips it over.
  claim if succeeds { rounds.close(day: need.day) called }
  claim if succeeds { rotation.obstacle(old db, result.number, need) is none }
  claim if succeeds { uses_next_turn(old db, db, result.number) }
  claim if succeeds {
    others_keep_their_places(old db, db, result.number, need.day)
  }

  Choice { place, passed } = decide(db, need, calendar.day_at(tx.now))
  Place { guide, round } = place
  entered = Stamp { user_id: tx.user_id, at: tx.now }
  db.drives.insert(db.drives.size() + 1, Drive { party, need, guide, round, passed, entered })
  prove db.drives.count_by(it => it.turn, (guide, round)) > 0

  _ = db.guides.update(guide, it => it.turns.use(round))
  rounds.close(edit db, round, need.day)
  badge(db, guide)
}

fn decide(db: State, need: Need, today: Date) -> Choice {
  if need.day < today { fail calls.invalid("That day has passed.") }
  if time.days_between(today, need.day) > calendar.booking_days {
    fail calls.invalid("Drives can be entered up to {calendar.booking_days} days ahead.")
  }

  rotation.choose(db, need) else fail calls.invalid(refusal(db, need))
}

// Says why nobody can take a drive.
fn refusal(db: State, need: Need) -> Text {
  language = need.language?.label else ""
  number = need.asked_for else {
    who = if need.language is none { "" } else { " who speaks {language}" }
    return "No guide{who} is free that {need.shift.name}."
  }

  name = access.guide(db, number).name
  match rotation.obstacle(db, number, need) {
    some(:away) => "{name} is away that day."
    some(:driving) => "{name} already has a drive that {need.shift.name}."
    some(:excused) => "{name} can't come that {need.shift.name}."
    some(:language) => "{name} doesn't speak {language}."
    some(:by_name) | none => "{name} isn't in the line."
  }
}

spec fn uses_next_turn(before: State, after: State, guide: GuideNumber) -> Bool {
  before.guides.row(guide) is some(was)
    and after.guides.row(guide)?.turns.is_open(was.turns.next()) == false
    and after.drives.count_by(it => it.turn, (guide, was.turns.next())) > 0
}

spec fn others_keep_their_places(
  before: State,
  after: State,
  guide: GuideNumber,
  day: Date,
) -> Bool {
  every other: GuideNumber {
    if other != guide and before.guides.row(other) is some(was) {
      after.guides.row(other) is some(now)
        and now.turns.is_open(was.turns.next())
        and (before.away.has((other, day)) or identical(was, now))
    }
  }
}
