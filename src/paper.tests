// A paper register, kept by the words of NOTES.md, that the server has to agree with. It shares no
// code with the rotation, and works everything out afresh from what has happened.
import random { Rng }
import time { Date }
import server/scenarios { TestClient, wait }
import ../share/calendar { Shift }
import ./account { signed_in }
import ./drive { EndingKind, Need }
import ./gate { march }
import ./main { play }
import ./register { Turn }
import ./booking
import ./canceling
import ./days_away
import ./guides
import ./leaving
import ../share/languages { Language }

with scenarios

data Booked { need: Need, guide: Int, round: Int, ending: EndingKind? = none }
data Missed { guide: Int, round: Int, day: Date }

type Paper {
  today: Date,
  in_line: List<Int> = [],
  left: List<Int> = [],
  away: Set<(Int, Date)> = Set(),
  drives: List<Booked> = [],
  missed: List<Missed> = [],

  // Each guide and round from before they joined the line, or came back to it.
  skipped: Set<(Int, Int)> = Set(),
}

fn speaks_english(guide: Int) -> Bool { guide % 3 != 1 }

fn Paper.drives_in(self, round: Int) -> List<Booked> {
  @drives.filter(it => it.round == round and it.ending is none)
}

// What became of a turn, whether or not its guide has since left.
fn Paper.turn(self, guide: Int, round: Int) -> Turn {
  if @drives_in(round).first_where(it => it.guide == guide) is some(it) { return :driven(it.need) }
  if @missed.any(it => it.guide == guide and it.round == round) { return :missed }
  if @skipped.has((guide, round)) { :not_in_line } else { :open }
}

fn Paper.next_round(self, guide: Int) -> Int {
  var round = 1
  while @turn(guide, round) is not :open { round += 1 }
  round
}

fn Paper.has_gone_by(self, round: Int, among: [Int]) -> Bool {
  waiting = among.count(guide => @turn(guide, round) is :open)
  among.size - waiting > waiting
}

fn Paper.there_on(self, day: Date) -> List<Int> {
  @in_line.filter(guide => not @away.has((guide, day)))
}

fn Paper.can_take(self, guide: Int, need: Need) -> Bool {
  is_taken = @drives.any(it => {
    (it.guide, it.need.day, it.need.shift) == (guide, need.day, need.shift)
      and it.ending != :canceled
  })

  not is_taken
    and (need.language is none or speaks_english(guide))
    and (need.asked_for is none or need.asked_for == guide)
}

// Returns who gets the drive, or none if nobody can take it.
fn Paper.give_out(edit self, need: Need) -> Int? {
  able = @there_on(need.day).filter(guide => @can_take(guide, need))
  (round, driver) = try able.map(guide => (@next_round(guide), guide)).min()
  @drives.push(Booked { need, guide: driver, round })

  missing = (@in_line + @left).filter(guide => {
    there_for = @drives_in(round).count(it => not @away.has((guide, it.need.day)))
    @has_gone_by(round, @there_on(need.day))
      and @away.has((guide, need.day))
      and there_for * 2 < @drives_in(round).size
      and @turn(guide, round) is :open
      and @next_round(guide) < round
  })

  for guide in missing { @missed.push(Missed { guide, round, day: need.day }) }
  driver
}

fn Paper.cancel(edit self, index: Int) {
  @drives[index].ending = :canceled
  round = @drives[index].round
  @missed = @missed.filter(it => it.round != round or @has_gone_by(round, @there_on(it.day)))
}

fn Paper.hand_on(edit self, index: Int) -> Int? {
  @drives[index].ending = :handed_on
  need = Need { ..@drives[index].need, asked_for: none }
  driver = @give_out(need)
  if driver is none { @drives[index].ending = none }
  driver
}

// They start after the latest round that has gone by.
fn Paper.join(edit self, guide: Int) {
  furthest = @drives.map(it => it.round).max() else 0
  var start = 1
  for round in 1..=furthest {
    if @has_gone_by(round, @in_line) { start = round + 1 }
  }

  for round in 1..start {
    if @turn(guide, round) is :open { @skipped.add((guide, round)) }
  }

  @left.retain(other => other != guide)
  @in_line.push(guide)
}

fn Paper.has_drive(self, guide: Int, first: Date, last: Date) -> Bool {
  @drives.any(it => it.guide == guide and it.ending is none and first <= it.need.day <= last)
}

fn add_guide(edit paper: Paper, officer: TestClient) {
  number = paper.in_line.size + paper.left.size + 1
  spoken: List<Language> = if speaks_english(number) { [:english] } else { [] }
  expect officer.send(Server.guides.add("Guide {number}", spoken)) == number
  paper.join(number)
}

table Step      | weight: F64 {
  enter         | 22.0
  go_away       | 9.0
  take_back     | 1.0
  cancel        | 3.0
  hand_on       | 2.0
  leave_or_join | 1.5
  add_guide     | 0.5
  next_day      | 3.0
}

fn take_step(edit paper: Paper, officer: TestClient, edit rng: Rng) {
  step = Step.all[rng.weighted(Step.all.map(it => it.weight)) else never]
  guide = rng.choice(paper.in_line + paper.left) else never
  day = calendar.days_after(paper.today, rng.below(4))
  last = calendar.days_after(day, rng.choice([0, 0, 2, 6]) else never)
  index = paper.drives.size - 1 - rng.below(8)
  is_standing = index >= 0 and paper.drives[index].ending is none
  match step {
    :enter => {
      need = Need {
        day,
        shift: rng.choice(Shift.all) else never,
        language: if rng.chance(0.3) { :english } else { none },
        asked_for: if rng.chance(0.15) { guide } else { none },
      }

      given = some(officer.send(Server.booking.enter(need, "Mehta")).number) catch e {
        expect e.kind is :invalid
        none
      }

      expect given == paper.give_out(need)
    }
    :go_away => if not paper.has_drive(guide, day, last) {
      officer.send(Server.days_away.add(guide, day, last, ""))
      for each_day in day.through(last) { paper.away.add((guide, each_day)) }
    }
    :take_back => {
      officer.send(Server.days_away.take_back(guide, day, last))
      for each_day in day.through(last) { paper.away.swap_remove((guide, each_day)) }
    }
    :cancel => if is_standing {
      officer.send(Server.canceling.cancel(index + 1))
      paper.cancel(index)
    }
    :hand_on => if is_standing and paper.drives[index].need.day >= paper.today {
      given = some(officer.send(Server.canceling.hand_on(index + 1)).number) catch e {
        expect e.kind is :invalid
        none
      }

      expect given == paper.hand_on(index)
    }
    :leave_or_join => if paper.left.has(guide) {
      officer.send(Server.leaving.put_back(guide))
      paper.join(guide)
    } else if paper.in_line.size > 1
        and not paper.has_drive(
          guide,
          paper.today,
          calendar.days_after(paper.today, calendar.booking_days),
        ) {
      officer.send(Server.leaving.take_off(guide))
      paper.in_line.retain(other => other != guide)
      paper.left.push(guide)
    }
    :add_guide => add_guide(edit paper, officer)
    :next_day => {
      wait(24h)
      paper.today = calendar.days_after(paper.today, 1)
    }
  }
}

fn expect_same_register(paper: Paper, officer: TestClient) {
  var from: Int? = 1
  while from is not none {
    page = officer.send(Server.register.page(from))
    for entry in page.entries {
      expect entry.turns == page.rounds.map(round => match paper.turn(entry.number, round) {
        :open if paper.left.has(entry.number) => :not_in_line
        turn => turn
      })
    }

    from = page.later
  }
}

test "the server gives out drives and takes turns just as a paper register does" (seed: u64) {
  set_time_limit(120s)
  play(() => {
    officer = signed_in("admin")
    var rng = random.new(seed), paper = Paper { today: march(1) }
    for _ in 0..rng.between(4, 7) { add_guide(edit paper, officer) }
    for _ in 0..80 {
      take_step(edit paper, officer, edit rng)
      expect_same_register(paper, officer)
    }
  })
}
