// A paper register, kept by the words of NOTES.md, that the server has to agree with. It shares no
// code with the rotation, and works everything out afresh from what has happened.
import random { Rng }
import time { Date }
import server/scenarios { TestClient, wait }
import ../share/calendar { Shift }
import ./drive { EndingKind, Need, Pass, Reason }
import ./helpers/gate { march, morning }
import ./helpers/payroll { set_allowance }
import ./helpers/users { signed_in }
import ./line { Holding }
import ./main { play }
import ./register { Turn }
import ./booking
import ./canceling
import ./days_away
import ./drives { ListedDrive, PassedGuide }
import ./guides
import ./leaving
import ./marks
import ./record
import ../share/languages { Language }

with scenarios

data Booked {
  need: Need,
  guide: Int,
  round: Int,
  passed: List<Pass>,
  ending: EndingKind? = none,
  is_marked: Bool = false,
}

data Missed { guide: Int, round: Int, day: Date }

pub type Paper {
  today: Date,
  in_line: List<Int> = [],
  left: List<Int> = [],
  away: Set<(Int, Date)> = Set(),
  drives: List<Booked> = [],
  missed: List<Missed> = [],

  // Each guide, with each round that had gone by when they joined the line or came back to it.
  skipped: Set<(Int, Int)> = Set(),
}

fn speaks_english(guide: Int) -> Bool { guide % 3 != 1 }

fn passed_for_being_away(drive: Booked) -> List<Int> {
  drive.passed.filter(pass => pass.reason is :away).map(pass => pass.guide)
}

fn Paper.drives_in(self, round: Int) -> List<Booked> {
  @drives.filter(it => it.round == round and it.ending is none)
}

// What became of a turn, whether or not its guide has since left.
fn Paper.turn(self, guide: Int, round: Int) -> Turn {
  if @drives_in(round).first_where(it => it.guide == guide) is some(it) { return :driven(it.need) }
  if @missed.any(it => it.guide == guide and it.round == round) { return :missed }
  if @skipped.has((guide, round)) { :not_in_line } else { :open }
}

fn Paper.next_round(self, guide: Int) -> Int {
  var round = 1
  while @turn(guide, round) is not :open { round += 1 }
  round
}

fn Paper.has_gone_by(self, round: Int, among: [Int]) -> Bool {
  waiting = among.count(guide => @turn(guide, round) is :open)
  among.size - waiting > waiting
}

fn Paper.there_on(self, day: Date) -> List<Int> {
  @in_line.filter(guide => not @away.has((guide, day)))
}

// Each guide's next round and their number, from the front of the line to its back.
pub fn Paper.line(self) -> List<(Int, Int)> {
  @in_line.map(guide => (@next_round(guide), guide)).sorted()
}

// How each of a guide's drives in this shift has ended.
fn Paper.endings(self, guide: Int, need: Need) -> List<EndingKind?> {
  @drives
    .filter(it => (it.guide, it.need.day, it.need.shift) == (guide, need.day, need.shift))
    .map(it => it.ending)
}

fn Paper.why_not(self, guide: Int, need: Need) -> Reason? {
  if (need.asked_for else guide) != guide { return :by_name }
  if @away.has((guide, need.day)) { return :away }
  if @endings(guide, need).any(it => it is none) { return :driving }
  if @endings(guide, need).any(it => it == :handed_on) { return :excused }
  if need.language is none or speaks_english(guide) { none } else { :language }
}

// Goes down the line until someone can take the drive.
fn Paper.offer(self, need: Need) -> Booked? {
  var passed = List<Pass>()
  for (round, guide) in @line() {
    reason = @why_not(guide, need) else return Booked { need, guide, round, passed }
    passed.push(Pass { guide, reason })
  }

  none
}

// Returns who gets the drive, or none if nobody can take it.
fn Paper.give_out(edit self, need: Need) -> Int? {
  booked = try @offer(need)
  (round, driver) = (booked.round, booked.guide)
  @drives.push(booked)

  missing = @in_line.filter(guide => {
    there_for = @drives_in(round).count(it => {
      not @away.has((guide, it.need.day)) and not passed_for_being_away(it).has(guide)
    })

    @has_gone_by(round, @there_on(need.day))
      and @away.has((guide, need.day))
      and there_for * 2 < @drives_in(round).size
      and @turn(guide, round) is :open
      and @next_round(guide) < round
  })

  for guide in missing { @missed.push(Missed { guide, round, day: need.day }) }
  driver
}

fn Paper.cancel(edit self, index: Int) {
  @drives[index].ending = :canceled
  round = @drives[index].round
  while @missed.first_where(it => it.round == round and not @stays_missed(round, it.day))?.day
      is some(day) {
    @missed.retain(it => (it.round, it.day) != (round, day))
  }
}

fn Paper.stays_missed(self, round: Int, day: Date) -> Bool {
  others = @there_on(day).filter(guide => not @missed.has(Missed { guide, round, day }))
  not @drives_in(round).is_empty() and @has_gone_by(round, others)
}

fn Paper.hand_on(edit self, index: Int) -> Int? {
  @drives[index].ending = :handed_on
  need = Need { ..@drives[index].need, asked_for: none }
  driver = @give_out(need)
  if driver is none { @drives[index].ending = none }
  driver
}

// The round after the latest one that has gone by.
fn Paper.current_round(self) -> Int {
  furthest = @drives.map(it => it.round).max() else 0
  var current = 1
  for round in 1..=furthest {
    if @has_gone_by(round, @in_line) { current = round + 1 }
  }

  current
}

fn Paper.join(edit self, guide: Int) {
  for round in 1..@current_round() {
    if @has_gone_by(round, @in_line) and @turn(guide, round) is :open {
      @skipped.add((guide, round))
    }
  }

  @left.retain(other => other != guide)
  @in_line.push(guide)
}

fn Paper.has_drive(self, guide: Int, first: Date, last: Date) -> Bool {
  @drives.any(it => it.guide == guide and it.ending is none and first <= it.need.day <= last)
}

// What the line says of a place that's being kept, going by the drives of the last 14 days or
// later. A drive of their own uses the place that they'd kept, however old it is.
fn Paper.holding(self, guide: Int) -> Holding? {
  var holding: Holding? = none
  for it in @drives {
    if it.guide == guide and it.ending is none { holding = none }
    if time.days_between(it.need.day, @today) > 14 { continue }
    if (it.guide, it.round) == (guide, @next_round(guide)) { return :given_back }
    if it.ending is not none { continue }
    if it.need.asked_for is none
        and (it.round, it.guide) > (@next_round(guide), guide)
        and it.passed.first_where(pass => pass.guide == guide) is some(pass) {
      holding = :passed_over(pass.reason)
    }
  }

  holding
}

// The guide's drives that went ahead of someone, and whose turns the line hasn't reached yet.
fn Paper.taken_early(self, guide: Int) -> Int {
  reached = @line()
      .first_where(((round, other)) => round >= @current_round() - 1 and @holding(other) is none)
    else return 0
  own = @drives.filter(it => it.guide == guide and it.ending is none)
  own.count(it => not it.passed.is_empty() and (it.round, guide) > reached)
}

pub type Action =
  | enter(Need)
  | cancel(drive: Int)
  | hand_on(drive: Int)
  | mark(drive: Int)
  | unmark(drive: Int)
  | go_away(guide: Int, first: Date, last: Date)
  | take_back(guide: Int, first: Date, last: Date)
  | take_off(guide: Int)
  | put_back(guide: Int)

pub type Answer = done | goes_to(guide: Int) | refused

pub fn Paper.act(edit self, action: Action) -> Answer {
  match action {
    :enter(need) => return :goes_to(@give_out(need) else return :refused)
    :cancel(drive) | :hand_on(drive) if @drives[drive - 1].is_marked => return :refused
    :cancel(drive) => {
      if @drives[drive - 1].ending is not none { return :refused }
      @cancel(drive - 1)
    }
    :hand_on(drive) => {
      if @drives[drive - 1].ending is not none or @drives[drive - 1].need.day < @today {
        return :refused
      }

      return :goes_to(@hand_on(drive - 1) else return :refused)
    }
    :mark(drive) => {
      if @drives[drive - 1].ending is not none or @drives[drive - 1].need.day > @today {
        return :refused
      }

      @drives[drive - 1].is_marked = true
    }
    :unmark(drive) => {
      if not @drives[drive - 1].is_marked { return :refused }
      @drives[drive - 1].is_marked = false
    }
    :go_away(guide, first, last) => {
      if @has_drive(guide, first, last) { return :refused }
      for day in first.through(last) { @away.add((guide, day)) }
    }
    :take_back(guide, first, last) => for day in first.through(last) {
      @away.swap_remove((guide, day))
    }
    :take_off(guide) => {
      if @has_drive(guide, @today, calendar.days_after(@today, calendar.booking_days)) {
        return :refused
      }

      @in_line.retain(other => other != guide)
      if not @left.has(guide) { @left.push(guide) }
    }
    :put_back(guide) => {
      if not @left.has(guide) { return :refused }
      @join(guide)
    }
  }

  :done
}

// A refusal has to be the server's own, and not a rule that a change has broken.
pub fn act(officer: TestClient, action: Action) -> Answer {
  send(officer, action) catch e {
    expect e.kind is :invalid
    :refused
  }
}

fn send(officer: TestClient, action: Action) -> Answer {
  match action {
    :enter(need) => return :goes_to(officer.send(Server.booking.enter(need, "Mehta")).number)
    :cancel(drive) => officer.send(Server.canceling.cancel(drive))
    :hand_on(drive) => return :goes_to(officer.send(Server.canceling.hand_on(drive)).number)
    :mark(drive) => officer.send(Server.marks.mark(drive))
    :unmark(drive) => officer.send(Server.marks.remove(drive))
    :go_away(guide, first, last) => officer.send(Server.days_away.add(guide, first, last, ""))
    :take_back(guide, first, last) => officer.send(Server.days_away.take_back(guide, first, last))
    :take_off(guide) => officer.send(Server.leaving.take_off(guide))
    :put_back(guide) => officer.send(Server.leaving.put_back(guide))
  }

  :done
}

fn add_guide(edit paper: Paper, officer: TestClient) {
  number = paper.in_line.size + paper.left.size + 1
  spoken: List<Language> = if speaks_english(number) { [:english] } else { [] }
  expect officer.send(Server.guides.add("Guide {number}", spoken)) == number
  paper.join(number)
}

// Starts both registers with this many guides.
pub fn open_registers(officer: TestClient, size: Int) -> Paper {
  var paper = Paper { today: march(1) }
  for _ in 0..size { add_guide(edit paper, officer) }
  paper
}

table Step      | weight: F64 {
  enter         | 22.0
  go_away       | 9.0
  take_back     | 1.0
  deny_absence  | 4.0
  cancel        | 3.0
  hand_on       | 2.0
  mark          | 3.0
  unmark        | 1.0
  set_allowance | 1.0
  leave_or_join | 1.5
  add_guide     | 0.5
  next_day      | 3.0
  quiet_spell   | 0.5
}

fn take_step(edit paper: Paper, edit officer: TestClient, edit rng: Rng) {
  step = Step.all[rng.weighted(Step.all.map(it => it.weight)) else never]
  guide = rng.choice(paper.in_line + paper.left) else never
  day = calendar.days_after(paper.today, rng.below(if rng.chance(0.1) { 31 } else { 4 }))
  last = calendar.days_after(day, rng.choice([0, 0, 2, 6]) else never)
  drive = paper.drives.size - rng.below(8)
  action: Action = match step {
    :enter => :enter(Need {
      day,
      shift: rng.choice(Shift.all) else never,
      language: if rng.chance(0.3) { :english } else { none },
      asked_for: if rng.chance(0.15) { guide } else { none },
    })
    :go_away => :go_away(guide, day, last)
    :take_back => :take_back(guide, day, last)
    :deny_absence => {
      // Someone whom the last drive passed over for being away takes its day back.
      latest = paper.drives.last() else return
      absent = rng.choice(passed_for_being_away(latest)) else return
      if latest.need.day < paper.today { return }
      :take_back(absent, latest.need.day, latest.need.day)
    }
    :cancel if drive >= 1 => :cancel(drive)
    :hand_on if drive >= 1 => :hand_on(drive)
    :mark if drive >= 1 => :mark(drive)
    :unmark if drive >= 1 => :unmark(drive)
    :leave_or_join if paper.left.has(guide) => :put_back(guide)
    :leave_or_join if paper.in_line.size > 1 => :take_off(guide)
    :cancel | :hand_on | :mark | :unmark | :leave_or_join => return
    :set_allowance => return set_allowance(officer, rng.between(0, 10_000))  // The paper has none.
    :add_guide => return add_guide(edit paper, officer)
    :next_day => return let_days_pass(edit paper, edit officer, 1)
    :quiet_spell => return let_days_pass(edit paper, edit officer, rng.between(12, 16))
  }

  if action is :enter(need) { expect_same_preview(paper, officer, need) }
  expect act(officer, action) == paper.act(action)
}

fn let_days_pass(edit paper: Paper, edit officer: TestClient, count: Int) {
  wait(24h * count)
  officer = signed_in("admin")  // A session lasts only 30 days.
  paper.today = calendar.days_after(paper.today, count)
}

fn expect_same_preview(paper: Paper, officer: TestClient, need: Need) {
  shown = match officer.send(Server.booking.preview(need)) {
    :goes_to(guide, passed) => some((guide.number, as_passes(passed)))
    :refused(_) => none
  }

  expect shown == paper.offer(need).map(it => (it.guide, it.passed))
}

fn expect_same_register(paper: Paper, officer: TestClient) {
  var from: Int? = 1
  while from is not none {
    page = officer.send(Server.register.page(from))
    for entry in page.entries {
      expect entry.turns == page.rounds.map(round => match paper.turn(entry.number, round) {
        :open if paper.left.has(entry.number) => :not_in_line
        turn => turn
      })
    }

    from = page.later
  }
}

fn expect_same_line(paper: Paper, officer: TestClient) {
  waiting = officer.send(Server.line.current()).waiting
  expect waiting.map(it => (it.round, it.guide.number)) == paper.line()
  for entry in waiting {
    guide = entry.guide.number
    expect entry.is_away_today == paper.away.has((guide, paper.today))
    expect entry.drives_today == Shift.all.filter(
      shift => paper.endings(guide, Need { day: paper.today, shift }).any(it => it is none)
    )
    expect entry.holding == paper.holding(guide)
    expect entry.turns_taken_early == paper.taken_early(guide)
  }
}

fn as_passes(passed: [PassedGuide]) -> List<Pass> {
  passed.map(it => Pass { guide: it.guide.number, reason: it.reason })
}

fn as_booked(shown: ListedDrive) -> Booked {
  ListedDrive { need, guide, round, passed, ending, mark, .. } = shown
  Booked {
    need,
    guide: guide.number,
    round,
    passed: as_passes(passed),
    ending: ending?.0,
    is_marked: mark is not none,
  }
}

// Every drive, with whom it passed over, is on its day's sheet.
fn expect_same_sheets(paper: Paper, officer: TestClient) {
  for day in march(1).through(calendar.days_after(paper.today, calendar.booking_days)) {
    sheet = officer.send(Server.drives.sheet(day))
    expect sheet.shifts.map(it => it.shift) == Shift.all
    for part in sheet.shifts {
      expect part.drives.map(as_booked)
        == paper.drives.filter(it => it.need.day == day and it.need.shift == part.shift)
      expect part.free_guides == paper.in_line.count(
        guide => paper.why_not(guide, Need { day, shift: part.shift }) is none
      )
    }
  }
}

// It's on the page of each guide whom it passed over, too.
fn expect_same_records(paper: Paper, officer: TestClient) {
  for guide in paper.in_line + paper.left {
    var shown = List<(Booked, Reason)>(), before: Text? = none
    loop {
      page = officer.send(Server.record.went_ahead(guide, before))
      shown.append(page.items.map(it => (as_booked(it.drive), it.reason)))
      before = page.next else break
    }

    expect shown.reversed() == paper.drives.filter_map(
      it => (copy it, (try it.passed.first_where(pass => pass.guide == guide)).reason)
    )
  }
}

test "the server gives out drives and takes turns just as a paper register does" (seed: u64) {
  set_time_limit(120s)
  play(() => {
    var officer = signed_in("admin")
    var rng = random.new(seed), paper = open_registers(officer, rng.between(4, 7))
    for _ in 0..80 {
      take_step(edit paper, edit officer, edit rng)
      expect_same_register(paper, officer)
      expect_same_line(paper, officer)
    }

    expect_same_sheets(paper, officer)
    expect_same_records(paper, officer)
  })
}

// The runs above seldom have a round go by before an earlier one.
test "so it does when most of the line is away, and guides then join or come back" (seed: u64) {
  set_time_limit(120s)
  play(() => {
    var officer = signed_in("admin")
    var rng = random.new(seed), paper = open_registers(officer, rng.between(4, 7))
    var opening: List<Action> = [:take_off(2)]
    for guide in paper.in_line {
      if guide > 1 and rng.chance(0.8) { opening.push(:go_away(guide, march(3), march(5))) }
    }

    for day in 1..=5 { opening.push(:enter(Need { ..morning(day), asked_for: 1 })) }
    for action in opening { expect act(officer, action) == paper.act(action) }

    for step in 0..12 {
      if step == 3 { add_guide(edit paper, officer) }
      if step == 6 { expect act(officer, :put_back(2)) == paper.act(:put_back(2)) }
      take_step(edit paper, edit officer, edit rng)
      expect_same_register(paper, officer)
      expect_same_line(paper, officer)
    }
  })
}

// Nor do they often have a drive grow old before one that was entered earlier.
test "so it does when drives are entered far ahead, and then weeks go by" (seed: u64) {
  set_time_limit(120s)
  play(() => {
    var officer = signed_in("admin")
    var rng = random.new(seed), paper = open_registers(officer, rng.between(3, 5))
    for _ in 0..rng.between(2, 6) {
      action = Action.enter(Need { ..morning(rng.between(20, 31)), language: :english })
      expect act(officer, action) == paper.act(action)
    }

    for _ in 0..10 { take_step(edit paper, edit officer, edit rng) }
    for _ in 0..8 {
      let_days_pass(edit paper, edit officer, 5)
      expect_same_line(paper, officer)
    }
  })
}
