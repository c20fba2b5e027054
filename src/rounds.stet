// What happens as the rounds go by: who misses one by being away, and which a newcomer gets.
part proofs/rounds

import time { Date }
import ./counting
import ./drive { Drive, Pass }
import ./facts
import ./state { Guide, GuideNumber, State }
import ./turns { Round, Turns }

// ## Whether a round has gone by

// Whether more than half of the guides in the line who are counted no longer have their turn in
// `round`. It takes a majority, since a few may be far ahead by name, or far behind for a language.
fn has_gone_by_among(
  db: State,
  rows: [(GuideNumber, Guide)],
  round: Round,
  is_counted: fn(GuideNumber) -> Bool,
) -> Bool {
  proved require identical(rows, db.guides.entries())
  claim result
    == (facts.numbers(db).count(
      it => facts.is_in_line(db, it) and is_counted(it) and not facts.is_open(db, it, round)
    ) * 2 > facts.numbers(db).count(it => facts.is_in_line(db, it) and is_counted(it)))

  var counted = 0, done = 0
  for i, (number, guide) in rows {
    invariant counted
      == facts.numbers(db)[..i].count(it => facts.is_in_line(db, it) and is_counted(it))
    invariant done == facts.numbers(db)[..i]
      .count(it => facts.is_in_line(db, it) and is_counted(it) and not facts.is_open(db, it, round))

    if guide.has_left or not is_counted(number) { continue }
    counted += 1
    if not guide.turns.is_open(round) { done += 1 }
  }

  done * 2 > counted
}

// Among everyone in the line. Its callers ask about many rounds, so they read the rows just once.
fn has_gone_by(db: State, rows: [(GuideNumber, Guide)], round: Round) -> Bool {
  proved require identical(rows, db.guides.entries())
  claim result == facts.has_gone_by(db, round)

  has_gone_by_among(db, rows, round, _ => true)
}

// Among those who are there on `day`.
pub fn has_gone_by_on(db: State, round: Round, day: Date) -> Bool {
  claim result == facts.has_gone_by_on(db, round, day)

  prove facts.numbers(db).count(it => facts.is_there(db, it, day))
    == facts.numbers(db).count(it => facts.is_in_line(db, it) and not db.away.has((it, day)))
  has_gone_by_among(db, db.guides.all().to_list(), round, number => not db.away.has((number, day)))
}

// Those who missed the round on `day` may have taken that day back. If they were counted, their
// missed turns would be the reason why they stayed missed.
fn has_still_gone_by(db: State, round: Round, day: Date) -> Bool {
  claim result == facts.has_still_gone_by(db, round, day)

  has_gone_by_among(db, db.guides.all().to_list(), round, number => {
    not db.away.has((number, day)) and db.missed.get((round, number)) != day
  })
}

// ## Where the line has got to

// Returns the round after the latest one that has gone by. Earlier ones may not have gone by yet.
pub fn current(db: State) -> Round {
  claim facts.is_current(db, result)
  claim every round: Round {
    if facts.is_current(db, round) { round == result }
  }

  rows = db.guides.all().to_list()
  var round = max(1, rows.map(row => row.1.turns.fresh).max() else 1)
  prove every number: GuideNumber {
    if db.guides.row(number) is some(guide) { guide.turns.fresh <= round }
  }

  if rows.all(row => row.1.has_left) { return round }
  while round > 1 and not has_gone_by(db, rows, round - 1) {
    invariant round >= 1
    invariant every later: Round { later < round or not facts.has_gone_by(db, later) }

    round -= 1
  }

  round
}

// Returns a turn in each round that hasn't gone by. Rounds don't always go by in order, since most
// guides can miss a late one while they're waiting for an early one.
pub fn open_to_joiners(db: State) -> Turns {
  claim every round: Round { result.is_open(round) == facts.is_open_to_joiners(db, round) }

  start = current(db)
  var turns = Turns.starting_in(start)
  rows = db.guides.all().to_list()
  if rows.all(row => row.1.has_left) { return turns }
  for round in 1..start {
    invariant every other: Round {
      turns.is_open(other)
        == (other >= start or (1 <= other < round and not facts.has_gone_by(db, other)))
    }

    if not has_gone_by(db, rows, round) { turns.give_back(round) }
  }

  turns
}

// ## Missing a round, and getting it back

// A round's drives, apart from those that were canceled or handed on.
fn drives_in(db: State, round: Round) -> List<Drive> {
  claim result.size == facts.numbers(db).count(driver => facts.has_driven(db, driver, round))
  claim every guide: GuideNumber {
    result.count(drive => facts.was_away_for(db, guide, drive))
      == facts.numbers(db).count(driver => facts.drives_without(db, driver, round, guide))
  }

  numbers = db.guides.all().keys()
  prove identical(numbers, facts.numbers(db))
  var drives = List<Drive>()
  for done, number in numbers {
    invariant drives.size == numbers[..done].count(driver => facts.has_driven(db, driver, round))
    invariant every guide: GuideNumber {
      drives.count(drive => facts.was_away_for(db, guide, drive))
        == numbers[..done].count(driver => facts.drives_without(db, driver, round, guide))
    }

    if db.drive_in_turn(number, round) is some((_, saved)) { drives.push(saved) }
  }

  drives
}

fn is_away_for_most(db: State, number: GuideNumber, drives: [Drive]) -> Bool {
  claim result == (drives.count(drive => facts.was_away_for(db, number, drive)) * 2 > drives.size)

  // A day away can be taken back, but the drive's own record of it can't.
  as_away = Pass { guide: number, reason: :away }
  away_for = drives.count(it => db.away.has((number, it.need.day)) or it.passed.has(as_away))
  away_for * 2 > drives.size
}

// Follows each drive that's given out, with that drive's round and day. If the round has gone by,
// this takes its turn from those in the line who are away on that day, and for most of its drives.
// It never takes a guide's next turn, so they keep their place, and only lose what they would have
// saved up behind it.
pub fn take_missed_turns(edit db: State, round: Round, day: Date) {
  claim only_absent_guides_lose(old db, db, round, day)
  claim are_marked_missed(old db, db, round, day)

  if not has_gone_by_on(db, round, day) { return }
  drives = drives_in(db, round)
  numbers = db.guides.all().keys()
  for done, number in numbers {
    invariant only_absent_guides_lose(old db, db, round, day)
    invariant every other: GuideNumber {
      if numbers[..done].has(other) and facts.is_due_to_miss(old db, old db, other, round, day) {
        is_marked_missed(db, other, round, day)
      } else {
        is_left_alone(old db, db, other, round)
      }
    }

    prove is_away_for_most(db, number, drives) == facts.is_away_for_most(old db, number, round)

    var guide = db.guides.get(number) else continue
    if guide.has_left { continue }
    has_spare_turn = guide.turns.next() < round and guide.turns.is_open(round)
    if has_spare_turn and db.away.has((number, day)) and is_away_for_most(db, number, drives) {
      guide.turns.use(round)
      db.guides.put(number, guide)
      db.missed.put((round, number), day)
    }
  }
}

// Gives back the turns that were missed in a round, if cancellations mean that it hasn't gone by,
// or have left it with no drives.
pub fn return_missed_turns(edit db: State, round: Round) {
  claim only_missed_turns_return(old db, db, round)
  claim every number: GuideNumber { not is_due_back(db, number, round) }

  // A turn that comes back can tip the round back on another guide's day too.
  loop {
    invariant only_missed_turns_return(old db, db, round)

    spec earlier = db
    if not give_back_due_turns(edit db, round) { return }
    prove every day: Date {
      if facts.has_gone_by_on(db, round, day) { facts.has_gone_by_on(earlier, round, day) }
    } by {
      counting.goes_by_only_as_turns_go(earlier, db, round, day)
    }

    prove every day: Date {
      if facts.has_drives_in(earlier, round) and facts.has_gone_by_on(db, round, day) {
        facts.has_still_gone_by(earlier, round, day)
      }
    } by {
      if not facts.has_still_gone_by(earlier, round, day) {
        counting.returned_turns_tip_it_back(earlier, db, round, day)
      }
    }
  }
}

// Returns whether there were any.
fn give_back_due_turns(edit db: State, round: Round) -> Bool {
  claim are_given_back(old db, db, round)
  claim result
    or (identical(db, old db) and every number: GuideNumber { not is_due_back(db, number, round) })

  missed = db.missed.all().under(round).to_list()
  prove every row in missed { row.0.0 == round and db.missed.row(row.0) == row.1 }
  prove every number: GuideNumber {
    if db.missed.row((round, number)) is some(day) { missed.has(((round, number), day)) }
  }

  has_drives = db.has_drives_in(round)
  due = missed.filter(((_, day)) => not has_drives or not has_still_gone_by(db, round, day))
  prove every number: GuideNumber {
    is_due_back(db, number, round) == due.any(row => row.0.1 == number)
  }

  if due.is_empty() { return false }
  for done, (key, _) in due {
    invariant facts.only_turns_differ(old db, db)
    invariant every number: GuideNumber {
      every other: Round {
        is_back = other == round and due[..done].any(row => row.0.1 == number)
        turn_is_back_if(is_back, old db, db, number, other)
      }
    }

    db.missed.remove(key)
    _ = db.guides.update(key.1, guide => guide.turns.give_back(round))
  }

  true
}
