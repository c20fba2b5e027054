// These tests break each rule on purpose. The mutations never do, so nothing else would notice if a
// rule were weakened or removed.
import server/members
import ./access
import ./drive { Ending, EndingKind, Reason, Stamp }
import ./helpers/payroll { month }
import ./invariants
import ./helpers/gate { march, morning }
import ./roles { Role }
import ./rotation
import ./turns { Turns }

// Asha is No. 1, and Bhola is No. 2. Only he speaks English, and she is away on the 9th.
fn sample_state() -> State {
  var db = State {}
  turns = Turns.starting_in(1)
  db.guides.put(1, Guide { name: "Asha", languages: [], turns, account: "asha" })
  db.guides.put(2, Guide { name: "Bhola", languages: [:english], turns, account: "bhola" })
  db.away.put((1, march(9)), access.private_to(1, state.Absence { note: "", recorded_by: "asha" }))
  db
}

fn edit_guide(edit db: State, number: Int, change: fn(edit Guide)) {
  expect db.guides.update(number, change)
}

fn now() -> Moment { march(2).start_of_day() }

fn broken_rule(before: State, user_id: Str, role: Role, make_edit: fn(edit State)) -> Text? {
  var after = copy before, tx = saved_state.fake_tx(user_id, now(), role.rank())
  make_edit(edit after)
  saved_state.run_rules(before, after, edit tx)
  tx.broken_rule.map(rule => "{rule.text()}")
}

fn is_allowed(user_id: Str, role: Role, make_edit: fn(edit State)) -> Bool {
  broken_rule(sample_state(), user_id, role, make_edit) is none
}

test "only staff can set someone else's name" {
  expect is_allowed("asha", :member, db => db.names.put("asha", "Asha"))
  expect not is_allowed("bhola", :member, db => db.names.put("asha", "Asha"))
  expect is_allowed("clerk", :clerk, db => db.names.put("asha", "Asha"))
}

test "only a higher rank changes the name on an account that's in use" {
  (holder, changer, invited) = (each(Role.all), each(Role.all), each(false, true))
  member = members.Member { id: "meena", name: "meena@example.com", role: holder.rank(), invited }
  var before = State {}, after = State {}
  before.names.put("meena", "Meena")
  after.names.put("meena", "Suresh")
  expect names_are_changed_from_above(before, after, changer.rank(), _ => copy member)
    == (invited or holder.rank() < changer.rank())
}

test "only an officer ties an account that's in use to a guide" {
  (changer, invited, number) = (each(Role.all), each(false, true), each(1, 3))
  member = members.Member { id: "meena", name: "meena@example.com", role: 0, invited }
  var after = sample_state()
  guide = Guide { name: "Meena", languages: [], turns: Turns.starting_in(1), account: "meena" }
  after.guides.put(number, guide)
  expect accounts_in_use_are_tied_by_officers(
    sample_state(),
    after,
    changer.rank(),
    _ => copy member,
  ) == (invited or changer is :officer)
}

test "an invitation is open only while its sender is on the staff, and ranks no lower" {
  (senders_role, invitees_role) = (each(Role.all), each(Role.all))
  (disabled, invited) = (each(false, true), each(false, true))
  sender = members.Member { id: "ann", name: "", role: senders_role.rank(), disabled }
  invitee = members.Member { id: "bo", name: "", role: invitees_role.rank(), invited }
  var db = State {}
  db.senders.put("bo", "ann")
  may_send = senders_role is :officer or (senders_role is :clerk and invitees_role is not :officer)
  expect senders_keep_their_rights(db, id => if id == "ann" { copy sender } else { copy invitee })
    == (may_send and invited and not disabled)
}

test "the rules refuse an invitation from a member, in another's name, or for nobody" {
  (user_id, role, expected) = each(
    ("ann", Role.member, "people change only what their role allows"),
    ("meena", Role.clerk, "nobody puts an invitation in another's name"),
    ("ann", Role.clerk, "an invitation is open only while its sender could send it"),
  )
  expect broken_rule(sample_state(), user_id, role, db => db.senders.put("bo", "ann")) == expected
}

test "a member's open invitation doesn't outlast being a guide's sign-in" {
  (role, invited) = (each(Role.all), each(false, true))
  account: Text? = each(some("asha"), some("new"), none)
  member = members.Member { id: "asha", name: "asha@example.com", role: role.rank(), invited }
  var after = sample_state()
  edit_guide(edit after, 1, it => { (it.account, it.name) = (copy account, "Rani") })
  expect untied_invitations_end(sample_state(), after, _ => none)
  expect untied_invitations_end(sample_state(), after, _ => copy member)
    == (account == "asha" or not invited or role is not :member)
}

test "no account is tied to two guides" {
  for (id, expected) in [("asha", some("no account is tied to two guides")), ("new", none)] {
    expect expected == broken_rule(sample_state(), "officer", :officer, db => {
      edit_guide(edit db, 2, it => { it.account = Text(id) })
    })
  }
}

test "only staff can add a guide" {
  guide = Guide { name: "Asha", languages: [], turns: Turns.starting_in(1) }
  expect is_allowed("clerk", :clerk, db => db.guides.put(3, guide))
  expect not is_allowed("asha", :member, db => db.guides.put(3, guide))
}

test "a guide can change their own languages, and nothing else" {
  expect is_allowed("asha", :member, db => edit_guide(edit db, 1, it => it.languages.push(:urdu)))
  expect not is_allowed("asha", :member, db => edit_guide(edit db, 2, it => it.languages.clear()))
  expect not is_allowed("asha", :member, db => edit_guide(edit db, 1, it => { it.name = "Rani" }))
}

test "a guide can change only their own days away" {
  expect is_allowed("asha", :member, db => db.away.remove((1, march(9))))
  expect not is_allowed("bhola", :member, db => db.away.remove((1, march(9))))
}

// Saves a drive and uses its turn, without any of a booking's checks.
fn force_drive(edit db: State, guide: Int, round: Int, need: Need, passed: List<Pass> = []) {
  edit_guide(edit db, guide, it => it.turns.use(round))
  entered = Stamp { user_id: "clerk", at: now() }
  db.drives.put(db.drives.size() + 1, Drive { party: "Mehta", need, guide, round, passed, entered })
}

fn passing_asha(reason: Reason) -> List<Pass> { [Pass { guide: 1, reason }] }

// Returns the name of the rule that a clerk's edit breaks, once Asha has a drive on the 2nd.
fn broken_after_a_drive(make_edit: fn(edit State)) -> Text? {
  var before = sample_state()
  force_drive(edit before, 1, 1, morning(2))
  broken_rule(before, "clerk", :clerk, make_edit)
}

fn broken_by_clerk(make_edit: fn(edit State)) -> Text? {
  broken_rule(sample_state(), "clerk", :clerk, make_edit)
}

test "only staff can enter a drive" {
  expect is_allowed("clerk", :clerk, db => force_drive(edit db, 1, 1, morning(2)))
  expect not is_allowed("clerk", :member, db => force_drive(edit db, 1, 1, morning(2)))
}

test "no guide has two drives at the same time" {
  expect broken_after_a_drive(db => force_drive(edit db, 1, 2, morning(2)))
    == "no guide has two drives at the same time"
}

test "a drive goes to a guide who can take it" {
  need = each(
    Need { ..morning(2), language: :english },
    Need { ..morning(2), asked_for: 2 },
    morning(1),
    morning(9),
  )
  expect broken_by_clerk(db => force_drive(edit db, 1, 1, need))
    == "a drive goes to a guide who can take it"
}

test "nobody is passed over without a true reason on record" {
  expect broken_by_clerk(db => force_drive(edit db, 2, 1, morning(9), passed: passing_asha(:away)))
    is none
  for passed in Reason.all.map(passing_asha) + [List<Pass>()] {
    expect broken_by_clerk(db => force_drive(edit db, 2, 1, morning(2), passed: passed))
      == "nobody is passed over without a true reason on record"
  }
}

// Returns the rule that's broken if Champa is asked for by name, and these guides are listed as
// passed over. Asha and Bhola are ahead of her, Dinesh is behind her, and No. 0 has left.
fn broken_by_listing(numbers: [Int]) -> Text? {
  var before = sample_state()
  guide = Guide { name: "Other", languages: [], turns: Turns.starting_in(1) }
  for number in [3, 4] { before.guides.put(number, copy guide) }
  before.guides.put(0, Guide { ..guide, has_left: true })
  passed = numbers.map(number => Pass { guide: number, reason: :by_name })
  need = Need { ..morning(2), asked_for: 3 }
  broken_rule(before, "clerk", :clerk, db => force_drive(edit db, 3, 1, need, passed: copy passed))
}

test "a drive lists only those who were ahead, and each once" {
  expect broken_by_listing([1, 2]) is none
  wrong: List<List<Int>> = [
    [1, 2, 4],
    [1, 2, 3],
    [0, 1, 2],
    [1, 2, 9],
    [1, 1, 2],
    [1, 2, 1],
    [2, 1],
  ]
  for numbers in wrong {
    expect broken_by_listing(numbers) == "a drive lists only those who were ahead, and each once"
  }

  expect broken_by_listing([2]) == "nobody is passed over without a true reason on record"
}

test "a drive uses up its guide's next turn" {
  rule = "a drive uses up its guide's next turn"
  by_name = Need { ..morning(2), asked_for: 2 }
  expect broken_by_clerk(db => force_drive(edit db, 2, 5, by_name, passed: passing_asha(:by_name)))
    == rule
  expect rule == broken_by_clerk(db => {
    force_drive(edit db, 1, 1, morning(2))
    edit_guide(edit db, 1, it => it.turns.give_back(1))
  })
}

test "a guide moves back only by getting a drive" {
  rule = "a guide moves back only by getting a drive"
  expect broken_by_clerk(db => edit_guide(edit db, 1, it => it.turns.use(1))) == rule
  expect broken_by_clerk(db => db.guides.remove(1)) == rule
}

// Champa and the guides after her each drive in round 2, on these days.
fn after_drives_on(standing: [Int], canceled: [Int] = []) -> State {
  var db = sample_state()
  for i, day in canceled + standing {
    db.guides.put(i + 3, Guide { name: "Other", languages: [], turns: Turns.starting_in(2) })
    force_drive(edit db, i + 3, 2, morning(day))
    if i < canceled.size { force_cancel(edit db, number: i + 1) }
  }

  db
}

fn force_miss(edit db: State, round: Int = 2, day: Int = 9) {
  edit_guide(edit db, 1, it => it.turns.use(round))
  db.missed.put((round, 1), march(day))
}

// Returns the rule that's broken by taking Asha's turn in round 2, when its drives are on these
// days. The last is given out in the same change, by name.
fn broken_by_missing(standing: [Int], canceled: [Int] = []) -> Text? {
  var before = after_drives_on(standing[..max(0, standing.size - 1)], canceled: canceled)
  number = before.guides.size() + 1
  before.guides.put(number, Guide { name: "Last", languages: [], turns: Turns.starting_in(2) })

  // These make a majority, so that the round goes by.
  for other in number + 1..=number + 4 {
    before.guides.put(other, Guide { name: "New", languages: [], turns: Turns.starting_in(3) })
  }

  broken_rule(before, "clerk", :clerk, db => {
    if standing.last() is some(day) { force_by_name(edit db, number, day) }
    force_miss(edit db)
  })
}

// Gives a guide their next turn, with everyone ahead of them rightly listed.
fn force_by_name(edit db: State, guide: Int, day: Int) {
  need = Need { ..morning(day), asked_for: guide }
  choice = rotation.choose(db, need) else panic("they can't take it")
  force_drive(edit db, guide, choice.place.round, need, passed: choice.passed)
}

test "nobody misses a round while they're there for half of its drives" {
  rule = "nobody misses a round while they're there for half of its drives"
  expect broken_by_missing([8, 9, 9]) is none
  expect [broken_by_missing([]), broken_by_missing([8, 9]), broken_by_missing([8, 8, 9])].all(
    broken => broken == rule
  )
  expect broken_by_missing([9], canceled: [8]) is none
  expect broken_by_missing([8, 9], canceled: [9]) == rule

  var before = sample_state()
  edit_guide(edit before, 1, it => { it.has_left = true })
  expect rule
    == broken_rule(before, "clerk", :clerk, db => edit_guide(edit db, 1, it => it.turns.use(2)))
}

test "a drive that passed a guide over for being away counts once, even if its day is taken back" {
  // Asha is away on the 9th, and was passed over for the first of these drives.
  (days, reason) = (each([8, 8, 9], [9, 8, 8]), each(Reason.all))
  var db = after_drives_on(days)
  expect db.drives.update(1, it => { it.passed = passing_asha(reason) })
  expect was_there_for_half(db, 1, 2) == not (days[0] == 8 and reason is :away)
}

// Nos. 3 and 4 have driven in round 2 while Asha was away, and No. 5's drive will tip it over.
fn before_the_round_goes_by() -> State {
  var db = after_drives_on([9, 9])
  for number in [5, 6] {
    db.guides.put(number, Guide { name: "Other", languages: [], turns: Turns.starting_in(2) })
  }

  db
}

fn broken_as_the_round_goes_by(make_edit: fn(edit State), day: Int = 9) -> Text? {
  broken_rule(before_the_round_goes_by(), "clerk", :clerk, db => {
    force_by_name(edit db, 5, day)
    make_edit(edit db)
  })
}

test "the record of missed rounds has just the turns that were lost" {
  expect broken_as_the_round_goes_by(db => force_miss(edit db)) is none
  expect broken_as_the_round_goes_by(db => edit_guide(edit db, 1, it => it.turns.use(2)))
    == "a turn is lost only to a drive, or to a round on record as missed"
  expect broken_as_the_round_goes_by(db => db.missed.put((2, each(1, 3, 99)), march(9)))
    == "a round is missed only by the rule"
}

test "a round is missed only at one of its drives, once it has gone by, by someone away that day" {
  rule = "a round is missed only by the rule"
  expect broken_as_the_round_goes_by(db => force_miss(edit db, day: 8), day: 8) == rule
  expect broken_as_the_round_goes_by(db => force_miss(edit db), day: 8) == rule

  var before = before_the_round_goes_by()
  match each("no drive", "not gone by", "no earlier turn") {
    "no drive" => force_by_name(edit before, 6, 9)
    "not gone by" =>
      before.guides.put(7, Guide { name: "Other", languages: [], turns: Turns.starting_in(2) })
    else => edit_guide(edit before, 1, it => {
      it.turns = Turns.starting_in(2)
      it.has_left = true
    })
  }

  expect rule == broken_rule(before, "clerk", :clerk, db => {
    if db.drives.size() == 2 { force_by_name(edit db, 5, 9) }
    force_miss(edit db)
  })
}

test "nobody misses a round while they're off the line" {
  (was_off, is_off) = (each(false, true), each(false, true))
  var before = before_the_round_goes_by()
  edit_guide(edit before, 1, it => { it.has_left = was_off })
  var after = copy before
  edit_guide(edit after, 1, it => { it.has_left = is_off })
  force_miss(edit after)
  expect only_those_in_line_miss(before, after) == not (was_off or is_off)

  expect broken_rule(before, "clerk", :clerk, db => {
    force_by_name(edit db, 5, 9)
    force_miss(edit db)
  }) == if was_off { "nobody misses a round while they're off the line" } else { none }
}

// Asha has missed round 2, in which `drivers` of the five others have driven.
fn after_a_miss(drivers: Int) -> State {
  var db = before_the_round_goes_by()
  for number in 5..drivers + 3 { force_by_name(edit db, number, 9) }
  force_miss(edit db)
  db
}

fn force_return(edit db: State) {
  edit_guide(edit db, 1, it => it.turns.give_back(2))
  db.missed.remove((2, 1))
}

test "a turn that was driven, missed or before a guide's time doesn't come open by itself" {
  (guide, round) = each((3, 2), (1, 2), (3, 1))
  expect "a turn comes back only when its drive ends or its miss is struck out" == broken_rule(
    after_a_miss(3),
    "clerk",
    :officer,
    db => edit_guide(edit db, guide, it => it.turns.give_back(round)),
  )
}

test "a missed round comes back only when a cancellation tips it back" {
  rule = "a missed round comes back only when a cancellation tips it back"
  for (drivers, expected) in [(3, none), (4, some(Text(rule)))] {
    expect expected == broken_rule(after_a_miss(drivers), "clerk", :clerk, db => {
      force_cancel(edit db)
      force_return(edit db)
    })
  }

  expect broken_rule(after_a_miss(2), "clerk", :clerk, db => force_return(edit db)) == rule
  expect rule == broken_rule(after_a_miss(3), "clerk", :clerk, db => {
    force_cancel(edit db, kind: :handed_on)
    force_return(edit db)
  })

  expect rule == broken_rule(after_a_miss(3), "clerk", :clerk, db => {
    force_cancel(edit db)
    db.missed.remove((2, 1))
  })

  expect broken_rule(after_a_miss(3), "clerk", :clerk, db => db.missed.put((2, 1), march(8)))
    == "a round is missed only by the rule"
}

// Three of the five in the line have had round 2, so it has gone by, as has round 1. Bhola is off
// the line. He holds every turn but the one in round 4.
fn with_bhola_off_the_line() -> State {
  var db = after_a_miss(2)
  edit_guide(edit db, 2, it => {
    it.has_left = true
    it.turns.use(4)
  })

  db
}

test "a newcomer gets the next number, and a turn in just the rounds that haven't gone by" {
  rule = "a guide joins with just the rounds that haven't gone by"
  cases: List<(Int, Turns, Text?)> = [
    (7, Turns { fresh: 3 }, none),
    (7, Turns { fresh: 2 }, rule),
    (7, Turns { fresh: 4 }, rule),
    (7, Turns { fresh: 3, held: [1] }, rule),
    (7, Turns { fresh: 5, held: [3] }, rule),
    (0, Turns { fresh: 3 }, rule),
    (8, Turns { fresh: 3 }, rule),
  ]

  for (number, turns, expected) in cases {
    guide = Guide { name: "Gita", languages: [], turns }
    expect broken_rule(
      with_bhola_off_the_line(),
      "clerk",
      :clerk,
      db => db.guides.put(number, copy guide),
    ) == expected
  }
}

// Returns the rule that's broken by putting Bhola back with these turns.
fn broken_by_putting_back(turns: Turns) -> Text? {
  broken_rule(with_bhola_off_the_line(), "officer", :officer, db => edit_guide(edit db, 2, it => {
    it.has_left = false
    it.turns = turns
  }))
}

test "a guide who is put back loses just the turns that have gone by, and gains none" {
  expect broken_by_putting_back(Turns { fresh: 5, held: [3] }) is none
  for turns in [
    Turns { fresh: 5, held: [2, 3] },
    Turns { fresh: 5 },
    Turns { fresh: 6, held: [3] },
  ] {
    expect broken_by_putting_back(turns)
      == "a guide joins with just the rounds that haven't gone by"
  }

  expect broken_by_putting_back(Turns { fresh: 3 })
    == "a turn comes back only when its drive ends or its miss is struck out"
}

test "joining doesn't cost a guide a round just because a later one has gone by" {
  // Asha and Champa hold every turn but the one in round 2. Bhola is off the line.
  var before = sample_state()
  fair = Turns { fresh: 3, held: [1] }
  edit_guide(edit before, 1, it => { it.turns = fair })
  edit_guide(edit before, 2, it => { it.has_left = true })
  before.guides.put(3, Guide { name: "Champa", languages: [], turns: fair })

  (number, turns) = (each(2, 4), each(fair, Turns { fresh: 3 }, Turns { fresh: 1 }))
  joined = Guide { name: "Bhola", languages: [], turns }
  expect broken_rule(before, "officer", :officer, db => db.guides.put(number, copy joined))
    == if turns == fair { none } else { "a guide joins with just the rounds that haven't gone by" }
}

test "a release doesn't start on rows that disagree" {
  var db = after_a_miss(3)
  expect invariants.all_rows_are_valid(db)
  match each(0..5) {
    0 => edit_guide(edit db, 1, it => it.turns.give_back(2))
    1 => edit_guide(edit db, 3, it => it.turns.give_back(2))
    2 => db.missed.put((2, 3), march(9))
    3 => force_drive(edit db, 3, 2, morning(10))
    else => force_drive(edit db, 1, 1, morning(9))
  }

  expect not invariants.all_rows_are_valid(db)
}

test "a drive is never erased or rewritten" {
  rule = "a drive is never erased or rewritten"
  expect broken_after_a_drive(db => db.drives.remove(1)) == rule
  expect broken_after_a_drive(db => {
    _ = db.drives.update(1, it => { it.party = "Rao" })
  }) == rule
}

fn force_cancel(
  edit db: State,
  user_id: Str = "clerk",
  number: Int = 1,
  kind: EndingKind = :canceled,
) {
  drive = db.drives.get(number) else panic("there's no such drive")
  ending = Ending { kind, stamp: Stamp { user_id, at: now() } }
  db.drives.put(number, Drive { ..drive, ending })
  edit_guide(edit db, drive.guide, it => it.turns.give_back(drive.round))
}

test "a canceled drive gives its turn back, and says who canceled it" {
  expect broken_after_a_drive(db => force_cancel(edit db)) is none
  expect broken_after_a_drive(db => force_cancel(edit db, user_id: "bhola"))
    == "a drive is never erased or rewritten"
  expect "a canceled drive gives its turn back" == broken_after_a_drive(db => {
    force_cancel(edit db)
    edit_guide(edit db, 1, it => it.turns.use(1))
  })
}

test "only an officer changes a past drive" {
  var before = sample_state()
  force_drive(edit before, 1, 1, morning(1))
  expect broken_rule(before, "clerk", :officer, db => force_cancel(edit db)) is none
  expect broken_rule(before, "clerk", :clerk, db => force_cancel(edit db)) is not none
}

fn edit_drive(edit db: State, change: fn(edit Drive)) { expect db.drives.update(1, change) }

fn stamp_of(user_id: Str) -> Stamp { Stamp { user_id, at: now() } }

fn force_mark(edit db: State, user_id: Str = "clerk") {
  edit_drive(edit db, it => {
    it = Drive { ..it, mark: stamp_of(user_id), taken_back_in: none }
  })
}

fn force_unmark(edit db: State, user_id: Str = "officer") {
  edit_drive(edit db, it => {
    marked = it.mark.take() else panic("it isn't marked")
    it.removed_marks.push(RemovedMark { marked, removed: stamp_of(user_id) })
  })
}

fn with_a_marked_drive() -> State {
  var db = sample_state()
  force_drive(edit db, 1, 1, morning(2))
  force_mark(edit db)
  db
}

test "a drive is marked on its day, or later by an officer" {
  (day, role) = (each(1, 2, 3), each(Role.all))
  var before = sample_state()
  force_drive(edit before, 1, 1, morning(day))
  expect (broken_rule(before, "clerk", role, db => force_mark(edit db)) is none)
    == ((day == 2 and role is :clerk) or (day <= 2 and role is :officer))
}

test "only an officer removes a mark" {
  role = each(Role.all)
  expect broken_rule(with_a_marked_drive(), "officer", role, db => force_unmark(edit db))
    == if role is :officer { none } else { "people change only what their role allows" }
}

test "every mark and removal stays on record, in the name of whoever made it" {
  (rule, marked) = ("a drive is never erased or rewritten", with_a_marked_drive())
  expect broken_after_a_drive(db => force_mark(edit db, user_id: "asha")) == rule
  expect rule == broken_by_clerk(db => {
    force_drive(edit db, 1, 1, morning(2))
    force_mark(edit db)
  })

  expect rule == broken_rule(marked, "officer", :officer, db => match each(1, 2, 3) {
    1 => force_unmark(edit db, user_id: "clerk")
    2 => force_mark(edit db, user_id: "officer")
    else => edit_drive(edit db, it => { it.mark = none })
  })
}

test "no drive is both marked as gone out and ended" {
  kind = each(EndingKind.all)
  expect broken_rule(
    with_a_marked_drive(),
    "clerk",
    :officer,
    db => force_cancel(edit db, kind: kind),
  ) == "no drive is both marked as gone out and ended"

  var ended = sample_state()
  force_drive(edit ended, 1, 1, morning(2))
  force_cancel(edit ended, kind: kind)
  expect broken_rule(ended, "clerk", :officer, db => force_mark(edit db)) is not none
}

test "only an officer sets a fee" {
  role = each(Role.all)
  expect is_allowed("asha", role, db => db.fees.put(march(1), 600)) == (role is :officer)
}

test "only an officer changes the allowance" {
  role = each(Role.all)
  expect is_allowed("asha", role, db => { db.allowance = 150 }) == (role is :officer)
}

// Returns the rule that's broken by an edit in May.
fn broken_in_may(before: State, make_edit: fn(edit State), role: Role = :officer) -> Text? {
  var after = copy before, tx = saved_state.fake_tx("officer", in_may().at, role.rank())
  make_edit(edit after)
  saved_state.run_rules(before, after, edit tx)
  tx.broken_rule.map(rule => "{rule.text()}")
}

fn in_may() -> Stamp {
  Stamp { user_id: "officer", at: month(5).first_day().start_of_day() }
}

fn ready_to_close() -> State {
  var db = with_a_marked_drive()
  db.fees.put(march(1), 600)
  db
}

fn with_march_closed() -> State {
  var db = ready_to_close()
  closing(edit db, 3)
  db
}

fn closing(edit db: State, number: Int) { close_as(edit db, number, in_may(), db.allowance) }

fn close_as(edit db: State, number: Int, stamp: Stamp, allowance: state.Allowance) {
  db.closed.put(month(number), state.Closing { stamp, allowance })
}

test "a month is closed by an officer, in its turn, once it has ended and nothing needs attention" {
  rule = "a month is closed in its turn, once it has ended and nothing needs attention"
  expect broken_in_may(ready_to_close(), db => closing(edit db, 3)) is none
  expect broken_in_may(ready_to_close(), db => closing(edit db, 3), role: :clerk)
    == "people change only what their role allows"
  expect broken_in_may(ready_to_close(), db => closing(edit db, each(2, 4))) == rule
  expect broken_in_may(ready_to_close(), db => close_as(edit db, 3, stamp_of("asha"), 0)) == rule
  expect broken_in_may(with_a_marked_drive(), db => closing(edit db, 3)) == rule

  var unmarked = ready_to_close(), closed = with_march_closed()
  force_unmark(edit unmarked)
  expect broken_in_may(unmarked, db => closing(edit db, 3)) == rule
  expect broken_in_may(closed, db => closing(edit db, 4)) is none
  closing(edit closed, 4)
  expect broken_in_may(closed, db => closing(edit db, 5)) == rule
}

test "a month is closed with the allowance that's in force" {
  var before = ready_to_close()
  before.allowance = 150
  expect broken_in_may(before, db => close_as(edit db, 3, in_may(), 150)) is none
  expect broken_in_may(before, db => close_as(edit db, 3, in_may(), each(0, 200)))
    == "a month is closed with the allowance that's in force"
}

test "a closed month's figures never change" {
  (rule, closed) = ("a closed month's figures never change", with_march_closed())
  expect broken_in_may(closed, db => db.fees.put(month(4).first_day(), 700)) is none
  expect broken_in_may(closed, db => db.fees.put(march(31), 700)) == rule
  expect broken_in_may(closed, db => db.fees.remove(march(1))) == rule
  expect broken_in_may(closed, db => db.closed.remove(month(3))) == rule
  expect broken_in_may(closed, db => close_as(edit db, 3, in_may(), 150)) == rule
  expect broken_rule(closed, "officer", :officer, db => force_unmark(edit db)) == rule

  // Once April has taken a drive's pay back, and been closed, that can't be undone.
  var corrected = with_march_closed()
  force_take_back(edit corrected, 4)
  expect broken_rule(corrected, "clerk", :officer, db => force_mark(edit db)) is none
  closing(edit corrected, 4)
  expect broken_rule(corrected, "clerk", :officer, db => force_mark(edit db)) == rule
}

fn force_take_back(edit db: State, number: Int) {
  force_unmark(edit db)
  edit_drive(edit db, it => { it.taken_back_in = month(number) })
}

test "only the earliest open month takes pay back, and only for a closed one" {
  (is_closed, number) = (each(false, true), each(4, 5))
  before = if is_closed { with_march_closed() } else { ready_to_close() }
  expect broken_rule(before, "officer", :officer, db => force_take_back(edit db, number))
    == if is_closed and number == 4 {
      none
    } else {
      "only the earliest open month takes pay back, and only for a closed one"
    }
}

test "nobody is away on the day of their drive" {
  absence = access.private_to(1, state.Absence { note: "", recorded_by: "clerk" })
  expect broken_after_a_drive(db => db.away.put((1, march(2)), absence))
    == "nobody is away on the day of their drive"
}

test "a guide who hands on a drive gets no other in that shift" {
  var before = sample_state()
  force_drive(edit before, 1, 1, morning(2))
  force_cancel(edit before, kind: :handed_on)
  expect broken_rule(before, "clerk", :clerk, db => force_drive(edit db, 1, 1, morning(3))) is none
  expect broken_rule(before, "clerk", :clerk, db => force_drive(edit db, 1, 1, morning(2)))
    == "a drive goes to a guide who can take it"
}

test "days away that have passed don't change" {
  rule = "days away that have passed don't change"
  absence = access.private_to(1, state.Absence { note: "", recorded_by: "clerk" })
  expect broken_by_clerk(db => db.away.put((1, march(2)), copy absence)) is none
  expect broken_by_clerk(db => db.away.put((1, march(1)), copy absence)) == rule

  var before = sample_state()
  before.away.put((1, march(1)), absence)
  expect broken_rule(before, "officer", :officer, db => db.away.remove((1, march(1)))) == rule
}

test "why a guide is away belongs to that guide" {
  absence = access.private_to(1, state.Absence { note: "", recorded_by: "clerk" })
  expect broken_by_clerk(db => db.away.put((1, march(3)), copy absence)) is none
  expect broken_by_clerk(db => db.away.put((2, march(3)), copy absence))
    == "why a guide is away belongs to that guide"
}

test "only an officer takes a guide off the line, and they then get no drive" {
  expect is_allowed("clerk", :officer, db => edit_guide(edit db, 1, it => { it.has_left = true }))
  expect not is_allowed("clerk", :clerk, db => edit_guide(edit db, 1, it => { it.has_left = true }))

  var before = sample_state()
  edit_guide(edit before, 1, it => { it.has_left = true })
  expect broken_rule(before, "clerk", :clerk, db => force_drive(edit db, 1, 1, morning(2)))
    == "a drive goes to a guide who can take it"
}
