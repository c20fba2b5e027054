// For the tests that break each rule on purpose. The mutations never do, so nothing else would
// notice if a rule were weakened or removed.
import server/saved_state
import ../access
import ../drive { Drive, Ending, EndingKind, Need, Pass, Reason, RemovedMark, Stamp }
import ../roles { Role }
import ../rotation
import ../state { Guide, State }
import ../turns { Turns }
import ./gate { march, morning }

pub fn now() -> Moment { march(2).start_of_day() }

pub fn stamp_of(user_id: Str) -> Stamp { Stamp { user_id, at: now() } }

// Asha is No. 1, and Bhola is No. 2. Only he speaks English, and she is away on the 9th.
pub fn sample_state() -> State {
  var db = State {}
  turns = Turns.starting_in(1)
  db.guides.put(1, Guide { name: "Asha", languages: [], turns, account: "asha" })
  db.guides.put(2, Guide { name: "Bhola", languages: [:english], turns, account: "bhola" })
  db.away.put((1, march(9)), access.private_to(1, state.Absence { note: "", recorded_by: "asha" }))
  db
}

// ## Which rule an edit breaks

// Returns the name of the first rule that an edit breaks.
pub fn broken_rule(
  before: State,
  user_id: Str,
  role: Role,
  make_edit: fn(edit State),
  at: Moment = now(),
) -> Text? {
  var after = copy before, tx = saved_state.fake_tx(user_id, at, role.rank())
  make_edit(edit after)
  saved_state.run_rules(before, after, edit tx)
  tx.broken_rule.map(rule => "{rule.text()}")
}

pub fn is_allowed(user_id: Str, role: Role, make_edit: fn(edit State)) -> Bool {
  broken_rule(sample_state(), user_id, role, make_edit) is none
}

pub fn broken_by_clerk(make_edit: fn(edit State)) -> Text? {
  broken_rule(sample_state(), "clerk", :clerk, make_edit)
}

// Returns the name of the rule that a clerk's edit breaks, once Asha has a drive on the 2nd.
pub fn broken_after_a_drive(make_edit: fn(edit State)) -> Text? {
  var before = sample_state()
  force_drive(edit before, 1, 1, morning(2))
  broken_rule(before, "clerk", :clerk, make_edit)
}

// ## Edits that skip the mutations' checks

pub fn edit_guide(edit db: State, number: Int, change: fn(edit Guide)) {
  expect db.guides.update(number, change)
}

pub fn edit_drive(edit db: State, change: fn(edit Drive)) { expect db.drives.update(1, change) }

// Saves a drive and uses its turn, without any of a booking's checks.
pub fn force_drive(edit db: State, guide: Int, round: Int, need: Need, passed: List<Pass> = []) {
  edit_guide(edit db, guide, it => it.turns.use(round))
  entered = Stamp { user_id: "clerk", at: now() }
  db.drives.put(db.drives.size() + 1, Drive { party: "Mehta", need, guide, round, passed, entered })
}

pub fn passing_asha(reason: Reason) -> List<Pass> { [Pass { guide: 1, reason }] }

// Gives a guide their next turn, with everyone ahead of them rightly listed.
pub fn force_by_name(edit db: State, guide: Int, day: Int) {
  need = Need { ..morning(day), asked_for: guide }
  choice = rotation.choose(db, need) else panic("they can't take it")
  force_drive(edit db, guide, choice.place.round, need, passed: choice.passed)
}

pub fn force_cancel(
  edit db: State,
  user_id: Str = "clerk",
  number: Int = 1,
  kind: EndingKind = :canceled,
) {
  drive = db.drives.get(number) else panic("there's no such drive")
  ending = Ending { kind, stamp: Stamp { user_id, at: now() } }
  db.drives.put(number, Drive { ..drive, ending })
  edit_guide(edit db, drive.guide, it => it.turns.give_back(drive.round))
}

pub fn force_mark(edit db: State, user_id: Str = "clerk") {
  edit_drive(edit db, it => {
    it = Drive { ..it, mark: stamp_of(user_id), taken_back_in: none }
  })
}

pub fn force_unmark(edit db: State, user_id: Str = "officer") {
  edit_drive(edit db, it => {
    marked = it.mark.take() else panic("it isn't marked")
    it.removed_marks.push(RemovedMark { marked, removed: stamp_of(user_id) })
  })
}

pub fn force_miss(edit db: State, round: Int = 2, day: Int = 9) {
  edit_guide(edit db, 1, it => it.turns.use(round))
  db.missed.put((round, 1), march(day))
}

// ## Registers to start from

pub fn with_a_marked_drive() -> State {
  var db = sample_state()
  force_drive(edit db, 1, 1, morning(2))
  force_mark(edit db)
  db
}

// Champa and the guides after her each drive in round 2, on these days.
pub fn after_drives_on(standing: [Int], canceled: [Int] = []) -> State {
  var db = sample_state()
  for i, day in canceled + standing {
    db.guides.put(i + 3, Guide { name: "Other", languages: [], turns: Turns.starting_in(2) })
    force_drive(edit db, i + 3, 2, morning(day))
    if i < canceled.size { force_cancel(edit db, number: i + 1) }
  }

  db
}

// Nos. 3 and 4 have driven in round 2 while Asha was away, and No. 5's drive will tip it over.
pub fn before_the_round_goes_by() -> State {
  var db = after_drives_on([9, 9])
  for number in [5, 6] {
    db.guides.put(number, Guide { name: "Other", languages: [], turns: Turns.starting_in(2) })
  }

  db
}

// Asha has missed round 2, in which `drivers` of the five others have driven.
pub fn after_a_miss(drivers: Int) -> State {
  var db = before_the_round_goes_by()
  for number in 5..drivers + 3 { force_by_name(edit db, number, 9) }
  force_miss(edit db)
  db
}
