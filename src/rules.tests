// These tests break each rule on purpose. The mutations never do, so nothing else would notice if a
// rule were weakened or removed.
import ./access
import ./drive { Ending, Reason, Stamp }
import ./gate { march, morning }
import ./roles { Role }
import ./turns { Turns }

// Asha is No. 1, and Bhola is No. 2. Only he speaks English, and she is away on the 9th.
fn sample_state() -> State {
  var db = State {}
  turns = Turns.starting_in(1)
  db.guides.put(1, Guide { name: "Asha", languages: [], turns, account: "asha" })
  db.guides.put(2, Guide { name: "Bhola", languages: [:english], turns, account: "bhola" })
  db.away.put((1, march(9)), access.private_to(1, state.Absence { note: "", recorded_by: "asha" }))
  db
}

fn edit_guide(edit db: State, number: Int, change: fn(edit Guide)) {
  expect db.guides.update(number, change)
}

fn now() -> Moment { march(2).start_of_day() }

fn broken_rule(before: State, user_id: Str, role: Role, make_edit: fn(edit State)) -> Text? {
  var after = copy before, tx = saved_state.fake_tx(user_id, now(), role.rank())
  make_edit(edit after)
  saved_state.run_rules(before, after, edit tx)
  tx.broken_rule.map(rule => "{rule.text()}")
}

fn is_allowed(user_id: Str, role: Role, make_edit: fn(edit State)) -> Bool {
  broken_rule(sample_state(), user_id, role, make_edit) is none
}

test "only staff can set someone else's name" {
  expect is_allowed("asha", :member, db => db.names.put("asha", "Asha"))
  expect not is_allowed("bhola", :member, db => db.names.put("asha", "Asha"))
  expect is_allowed("clerk", :clerk, db => db.names.put("asha", "Asha"))
}

test "only staff can add a guide" {
  guide = Guide { name: "Asha", languages: [], turns: Turns.starting_in(1) }
  expect is_allowed("clerk", :clerk, db => db.guides.put(3, guide))
  expect not is_allowed("asha", :member, db => db.guides.put(3, guide))
}

test "a guide can change their own languages, and nothing else" {
  expect is_allowed("asha", :member, db => edit_guide(edit db, 1, it => it.languages.push(:urdu)))
  expect not is_allowed("asha", :member, db => edit_guide(edit db, 2, it => it.languages.clear()))
  expect not is_allowed("asha", :member, db => edit_guide(edit db, 1, it => { it.name = "Rani" }))
}

test "a guide can change only their own days away" {
  expect is_allowed("asha", :member, db => db.away.remove((1, march(9))))
  expect not is_allowed("bhola", :member, db => db.away.remove((1, march(9))))
}

// Saves a drive and uses its turn, without any of a booking's checks.
fn force_drive(edit db: State, guide: Int, round: Int, need: Need, passed: List<Pass> = []) {
  edit_guide(edit db, guide, it => it.turns.use(round))
  entered = Stamp { user_id: "clerk", at: now() }
  db.drives.put(db.drives.size() + 1, Drive { party: "Mehta", need, guide, round, passed, entered })
}

fn passing_asha(reason: Reason) -> List<Pass> { [Pass { guide: 1, reason }] }

// Returns the name of the rule that a clerk's edit breaks, once Asha has a drive on the 2nd.
fn broken_after_a_drive(make_edit: fn(edit State)) -> Text? {
  var before = sample_state()
  force_drive(edit before, 1, 1, morning(2))
  broken_rule(before, "clerk", :clerk, make_edit)
}

fn broken_by_clerk(make_edit: fn(edit State)) -> Text? {
  broken_rule(sample_state(), "clerk", :clerk, make_edit)
}

test "only staff can enter a drive" {
  expect is_allowed("clerk", :clerk, db => force_drive(edit db, 1, 1, morning(2)))
  expect not is_allowed("clerk", :member, db => force_drive(edit db, 1, 1, morning(2)))
}

test "no guide has two drives at the same time" {
  expect broken_after_a_drive(db => force_drive(edit db, 1, 2, morning(2)))
    == "no guide has two drives at the same time"
}

test "a drive goes to a guide who can take it" {
  need = each(
    Need { ..morning(2), language: :english },
    Need { ..morning(2), asked_for: 2 },
    morning(1),
    morning(9),
  )
  expect broken_by_clerk(db => force_drive(edit db, 1, 1, need))
    == "a drive goes to a guide who can take it"
}

test "nobody is passed over without a true reason on record" {
  expect broken_by_clerk(db => force_drive(edit db, 2, 1, morning(9), passed: passing_asha(:away)))
    is none
  for passed in Reason.all.map(passing_asha) + [List<Pass>()] {
    expect broken_by_clerk(db => force_drive(edit db, 2, 1, morning(2), passed: passed))
      == "nobody is passed over without a true reason on record"
  }
}

// Returns the rule that's broken if Champa is asked for by name, and these guides are listed as
// passed over. Asha and Bhola are ahead of her, Dinesh is behind her, and No. 0 has left.
fn broken_by_listing(numbers: [Int]) -> Text? {
  var before = sample_state()
  guide = Guide { name: "Other", languages: [], turns: Turns.starting_in(1) }
  for number in [3, 4] { before.guides.put(number, copy guide) }
  before.guides.put(0, Guide { ..guide, has_left: true })
  passed = numbers.map(number => Pass { guide: number, reason: :by_name })
  need = Need { ..morning(2), asked_for: 3 }
  broken_rule(before, "clerk", :clerk, db => force_drive(edit db, 3, 1, need, passed: copy passed))
}

test "a drive lists only those who were ahead, and each once" {
  expect broken_by_listing([1, 2]) is none
  wrong: List<List<Int>> = [
    [1, 2, 4],
    [1, 2, 3],
    [0, 1, 2],
    [1, 2, 9],
    [1, 1, 2],
    [1, 2, 1],
    [2, 1],
  ]
  for numbers in wrong {
    expect broken_by_listing(numbers) == "a drive lists only those who were ahead, and each once"
  }

  expect broken_by_listing([2]) == "nobody is passed over without a true reason on record"
}

test "a drive uses up its guide's next turn" {
  rule = "a drive uses up its guide's next turn"
  by_name = Need { ..morning(2), asked_for: 2 }
  expect broken_by_clerk(db => force_drive(edit db, 2, 5, by_name, passed: passing_asha(:by_name)))
    == rule
  expect rule == broken_by_clerk(db => {
    force_drive(edit db, 1, 1, morning(2))
    edit_guide(edit db, 1, it => it.turns.give_back(1))
  })
}

test "a guide moves back only by getting a drive" {
  rule = "a guide moves back only by getting a drive"
  expect broken_by_clerk(db => edit_guide(edit db, 1, it => it.turns.use(1))) == rule
  expect broken_by_clerk(db => db.guides.remove(1)) == rule
}

// Returns the rule that's broken by taking Asha's turn in round 2, when its drives are on these
// days.
fn broken_by_missing(standing: [Int], canceled: [Int] = []) -> Text? {
  var before = sample_state()
  for i, day in canceled + standing {
    before.guides.put(i + 3, Guide { name: "Other", languages: [], turns: Turns.starting_in(2) })
    force_drive(edit before, i + 3, 2, morning(day))
    if i < canceled.size { force_cancel(edit before, number: i + 1) }
  }

  broken_rule(before, "clerk", :clerk, db => edit_guide(edit db, 1, it => it.turns.use(2)))
}

test "nobody misses a round while they're there for half of its drives" {
  rule = "nobody misses a round while they're there for half of its drives"
  expect broken_by_missing([8, 9, 9]) is none
  expect [broken_by_missing([]), broken_by_missing([8, 9]), broken_by_missing([8, 8, 9])].all(
    broken => broken == rule
  )
  expect broken_by_missing([9], canceled: [8]) is none
  expect broken_by_missing([8, 9], canceled: [9]) == rule

  var before = sample_state()
  edit_guide(edit before, 1, it => { it.has_left = true })
  expect rule
    == broken_rule(before, "clerk", :clerk, db => edit_guide(edit db, 1, it => it.turns.use(2)))
}

test "a drive is never erased or rewritten" {
  rule = "a drive is never erased or rewritten"
  expect broken_after_a_drive(db => db.drives.remove(1)) == rule
  expect broken_after_a_drive(db => {
    _ = db.drives.update(1, it => { it.party = "Rao" })
  }) == rule
}

fn force_cancel(edit db: State, user_id: Str = "clerk", number: Int = 1) {
  drive = db.drives.get(number) else panic("there's no such drive")
  ending = Ending { kind: :canceled, stamp: Stamp { user_id, at: now() } }
  db.drives.put(number, Drive { ..drive, ending })
  edit_guide(edit db, drive.guide, it => it.turns.give_back(drive.round))
}

test "a canceled drive gives its turn back, and says who canceled it" {
  expect broken_after_a_drive(db => force_cancel(edit db)) is none
  expect broken_after_a_drive(db => force_cancel(edit db, user_id: "bhola"))
    == "a drive is never erased or rewritten"
  expect "a canceled drive gives its turn back" == broken_after_a_drive(db => {
    force_cancel(edit db)
    edit_guide(edit db, 1, it => it.turns.use(1))
  })
}

test "only an officer changes a past drive" {
  var before = sample_state()
  force_drive(edit before, 1, 1, morning(1))
  expect broken_rule(before, "clerk", :officer, db => force_cancel(edit db)) is none
  expect broken_rule(before, "clerk", :clerk, db => force_cancel(edit db)) is not none
}

test "nobody is away on the day of their drive" {
  absence = access.private_to(1, state.Absence { note: "", recorded_by: "clerk" })
  expect broken_after_a_drive(db => db.away.put((1, march(2)), absence))
    == "nobody is away on the day of their drive"
}

test "only an officer takes a guide off the line, and they then get no drive" {
  expect is_allowed("clerk", :officer, db => edit_guide(edit db, 1, it => { it.has_left = true }))
  expect not is_allowed("clerk", :clerk, db => edit_guide(edit db, 1, it => { it.has_left = true }))

  var before = sample_state()
  edit_guide(edit before, 1, it => { it.has_left = true })
  expect broken_rule(before, "clerk", :clerk, db => force_drive(edit db, 1, 1, morning(2)))
    == "a drive goes to a guide who can take it"
}
