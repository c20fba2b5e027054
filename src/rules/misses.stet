// Missing a round, and getting it back. Three of these rules share out the four conditions in
// NOTES.md, under "Missing a round", and each says which it tests.
part of rules

pub fn on_misses(before: State, after: State, edit tx: Tx) {
  misses_when_away = only_those_mostly_away_miss(before, after)
  tx.guard_rule(
    "nobody misses a round while they're there for half of its drives",
    misses_when_away,
  )
  proved require if starts_valid(before, tx) { misses_when_away }

  records_losses = lost_turns_are_on_record(before, after)
  tx.guard_rule("a turn is lost only to a drive, or to a round on record as missed", records_losses)
  proved require if starts_valid(before, tx) { records_losses }

  misses_by_rule = new_misses_are_due(before, after)
  tx.guard_rule("a round is missed only by the rule", misses_by_rule)
  proved require if starts_valid(before, tx) { misses_by_rule }

  misses_in_line = only_those_in_line_miss(before, after)
  tx.guard_rule("nobody misses a round while they're off the line", misses_in_line)
  proved require if starts_valid(before, tx) { misses_in_line }

  returns_by_rule = removed_misses_are_due(before, after)
  tx.guard_rule("a missed round comes back only when a cancellation tips it back", returns_by_rule)
  proved require if starts_valid(before, tx) { returns_by_rule }

  // These are only proved, and never run.
  proved require if starts_valid(before, tx) { facts.all_who_are_due_miss(before, after) }
  proved require if starts_valid(before, tx) { facts.all_who_are_due_get_it_back(before, after) }
}

// Condition 3.
fn only_those_mostly_away_miss(before: State, after: State) -> Bool {
  all_turns_lost_undriven(before, after, (number, round) => {
    not was_there_for_half(after, number, round)
  })
}

fn lost_turns_are_on_record(before: State, after: State) -> Bool {
  all_turns_lost_undriven(before, after, (number, round) => after.missed.has((round, number)))
}

// Tests each turn that a guide loses with no drive in it. A guide who is put back on the line is
// left to `joiners_have_rounds_to_come`.
fn all_turns_lost_undriven(
  before: State,
  after: State,
  rule: fn(GuideNumber, Round) -> Bool,
) -> Bool {
  after.guides.all_changes(before.guides, (number, was, now) => {
    (some(old_guide), some(new_guide)) = (was, now) else return true
    if old_guide.has_left and not new_guide.has_left { return true }
    old_guide.turns.all_open_but_not_in(new_guide.turns, round => {
      after.has_driven(number, round) or rule(number, round)
    })
  })
}

fn was_there_for_half(db: State, guide: GuideNumber, round: Round) -> Bool {
  claim result == not facts.is_away_for_most(db, guide, round)

  var there = 0, away = 0
  numbers = db.guides.all().keys()
  prove identical(numbers, facts.numbers(db))
  for done, driver in numbers {
    invariant there + away == numbers[..done].count(it => facts.has_driven(db, it, round))
    invariant away == numbers[..done].count(it => facts.drives_without(db, it, round, guide))

    (_, drive) = db.drive_in_turn(driver, round) else continue
    if db.away.has((guide, drive.need.day)) or drive.passed.has(Pass { guide, reason: :away }) {
      away += 1
    } else {
      there += 1
    }
  }

  there >= away
}

// A miss is recorded just as its turn is lost, at one of the round's drives. This tests conditions
// 1 and 4, and the part of 2 that says they're away.
fn new_misses_are_due(before: State, after: State) -> Bool {
  after.missed.all_changes(before.missed, (key, was, now) => {
    (round, number) = key
    day = now else return true
    (some(old_guide), some(new_guide)) =
      (before.guides.get(number), after.guides.get(number)) else return false
    was is none
      and gives_out_drive(before, after, round, day)
      and rounds.has_gone_by_on(after, round, day)
      and after.away.has((number, day))
      and old_guide.turns.is_open(round)
      and old_guide.turns.next() < round
      and not new_guide.turns.is_open(round)
      and not after.has_driven(number, round)
  })
}

fn gives_out_drive(before: State, after: State, round: Round, day: Date) -> Bool {
  any number in before.drives.size() + 1..=after.drives.size() {
    after.drives.get(number) is some(drive) and drive.round == round and drive.need.day == day
  }
}

// The rest of condition 2.
fn only_those_in_line_miss(before: State, after: State) -> Bool {
  after.missed.all_changes(before.missed, (key, _, now) => {
    now is none
      or (before.guides.get(key.1)?.has_left == false
        and after.guides.get(key.1)?.has_left == false)
  })
}

// A missed round is only struck out as its turn comes back, by a cancellation that leaves it not
// gone by, or with no drives.
fn removed_misses_are_due(before: State, after: State) -> Bool {
  after.missed.all_changes(before.missed, (key, was, now) => {
    (round, number) = key
    (some(day), none) = (was, now) else return true
    after.guides.get(number)?.turns.is_open(round) == true
      and cancels_drive(before, after, round)
      and not (rounds.has_gone_by_on(after, round, day) and after.has_drives_in(round))
  })
}

fn cancels_drive(before: State, after: State, round: Round) -> Bool {
  claim result == facts.cancels_drive(before, after, round)

  guides = before.guides.all().keys()
  for guide in guides {
    if cancels_turn(before, after, guide, round) { return true }
  }

  false
}

// This runs for every guide at each turn that comes back, so it doesn't copy the drives.
fn cancels_turn(before: State, after: State, guide: GuideNumber, round: Round) -> Bool {
  claim result == any number: DriveNumber {
    facts.takes_turn(before, number, guide, round)
      and after.drives.row(number)?.ending?.kind == :canceled
  }

  numbers = before.drives.all_with_key(it => it.turn, (guide, round)).keys()
  prove every number: DriveNumber {
    numbers.has(number) == facts.takes_turn(before, number, guide, round)
  }

  numbers.any(number => after.drives.read(number, drive => drive.ending?.kind == :canceled) == true)
}
