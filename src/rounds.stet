// What happens as the rounds go by: who misses one by being away, and where a newcomer starts.
import time { Date }
import ./state { Guide, GuideNumber, State }
import ./turns { Round, Turns }

// It takes a majority, since a few guides may be far ahead by name, or far behind for a language.
fn has_gone_by(round: Round, everyone: [Turns]) -> Bool {
  everyone.count(their => not their.is_open(round)) * 2 > everyone.size
}

fn turns_of_those_present(db: State, day: Date) -> List<Turns> {
  present = db.guides.all()
    .to_list()
    .filter(((number, guide)) => not guide.has_left and not db.away.has((number, day)))
  present.map(row => row.1.turns)
}

// Returns the round after the latest one that has gone by, which is where a newcomer starts.
pub fn current(db: State) -> Round {
  guides = db.guides.all().values()
  everyone = guides.filter(guide => not guide.has_left).map(guide => guide.turns)
  var round = guides.map(guide => guide.turns.fresh).max() else 1
  if everyone.is_empty() { return round }
  while round > 1 and not has_gone_by(round - 1, everyone) { round -= 1 }
  round
}

fn is_over(db: State, round: Round, day: Date) -> Bool {
  has_gone_by(round, turns_of_those_present(db, day))
}

// The day of each of a round's drives, apart from those that were canceled or handed on.
fn drive_days(db: State, round: Round) -> List<Date> {
  db.guides.all()
    .keys()
    .filter_map(number => db.drives.find(it => it.turn, (number, round))?.1.need.day)
}

fn is_away_for_most(db: State, number: GuideNumber, days: [Date]) -> Bool {
  days.count(day => db.away.has((number, day))) * 2 > days.size
}

// Follows each drive that's given out, with that drive's round and day. If the round has gone by,
// this takes its turn from those who are away on that day, and for most of its drives. It never
// takes a guide's next turn, so they keep their place, and only lose what they would have saved up
// behind it.
pub fn close(edit db: State, round: Round, day: Date) {
  claim only_absent_guides_lose(old db, db, round, day)
  claim every number: GuideNumber {
    if is_due_to_miss(old db, number, round, day) {
      is_marked_missed(db, number, round)
    } else {
      identical(db.guides.row(number), (old db).guides.row(number))
    }
  }

  if not is_over(db, round, day) { return }
  days = drive_days(db, round)
  numbers = db.guides.all().keys()
  for done, number in numbers {
    invariant only_absent_guides_lose(old db, db, round, day)
    invariant every other: GuideNumber {
      if numbers[..done].has(other) and is_due_to_miss(old db, other, round, day) {
        is_marked_missed(db, other, round)
      } else {
        identical(db.guides.row(other), (old db).guides.row(other))
      }
    }

    var guide = db.guides.get(number) else continue
    has_spare_turn = guide.turns.next() < round and guide.turns.is_open(round)
    if has_spare_turn and db.away.has((number, day)) and is_away_for_most(db, number, days) {
      guide.turns.use(round)
      db.guides.put(number, guide)
      db.missed.put((round, number), day)
    }
  }
}

// Gives back the turns that were missed in a round, if cancellations mean that it isn't over.
pub fn reopen(edit db: State, round: Round) {
  claim nobody_loses(old db, db)

  missed = db.missed.all().under(round).to_list()
  reopened = missed.filter(((_, day)) => not is_over(db, round, day))
  for (key, _) in reopened {
    invariant nobody_loses(old db, db)

    db.missed.remove(key)
    _ = db.guides.update(key.1, guide => guide.turns.give_back(round))
  }
}

// The four conditions in NOTES.md, under "Missing a round".
spec fn is_due_to_miss(db: State, number: GuideNumber, round: Round, day: Date) -> Bool {
  is_over(db, round, day)
    and db.away.has((number, day))
    and is_away_for_most(db, number, drive_days(db, round))
    and db.guides.row(number) is some(guide)
    and guide.turns.is_open(round)
    and guide.turns.next() < round
}

spec fn is_marked_missed(db: State, number: GuideNumber, round: Round) -> Bool {
  db.guides.row(number)?.turns.is_open(round) == false and db.missed.has((round, number))
}

spec fn only_absent_guides_lose(before: State, after: State, round: Round, day: Date) -> Bool {
  every number: GuideNumber {
    match (before.guides.row(number), after.guides.row(number)) {
      (some(was), some(now)) =>
        identical(was, now) or (before.away.has((number, day)) and has_missed(was, now, round))
      (was, now) => was is none and now is none
    }
  }
}

spec fn has_missed(was: Guide, now: Guide, round: Round) -> Bool {
  identical(now, Guide { ..was, turns: now.turns })
    and was.turns.next() < round
    and every other: Round {
      now.turns.is_open(other) == (was.turns.is_open(other) and other != round)
    }
}

spec fn nobody_loses(before: State, after: State) -> Bool {
  every number: GuideNumber {
    match (before.guides.row(number), after.guides.row(number)) {
      (some(was), some(now)) => now.has_left == was.has_left and every round: Round {
        if was.turns.is_open(round) { now.turns.is_open(round) }
      }
      (was, now) => was is none and now is none
    }
  }
}
