// Who gets a drive, and the record of whom it passed over and what became of it.
part of rules

pub fn on_drives(before: State, after: State, edit tx: Tx) {
  kept_one_at_a_time =
    tx.keeps_rule("no guide has two drives at the same time", has_no_double_booking(before, after))
  proved require kept_one_at_a_time

  kept_suitable = tx.keeps_rule(
    "a drive goes to a guide who can take it",
    new_drives_suit_their_guides(before, after, tx),
  )
  proved require kept_suitable

  explains_passes = passes_are_explained(before, after)
  tx.guard_rule("nobody is passed over without a true reason on record", explains_passes)
  proved require if starts_valid(before, tx) { explains_passes }

  lists_those_ahead = passes_were_ahead(before, after)
  tx.guard_rule("a drive lists only those who were ahead, and each once", lists_those_ahead)
  proved require if starts_valid(before, tx) { lists_those_ahead }

  kept_record =
    tx.keeps_rule("a drive is never erased or rewritten", record_is_kept(before, after, tx))
  proved require kept_record

  kept_marks_in_time =
    tx.keeps_rule("no drive is marked before its day", marks_wait_for_their_day(before, after, tx))
  proved require kept_marks_in_time

  kept_days_away = tx.keeps_rule(
    "days away that have passed don't change",
    past_days_away_are_kept(before, after, tx),
  )
  proved require kept_days_away
}

fn has_no_double_booking(before: State, after: State) -> Bool {
  after.drives.all_new_values(
    before.drives,
    drive => (drive.ending is none, drive.guide, drive.need),
    ((is_standing, guide, need)) => not is_standing
      or has_no_second_drive_in_shift(after, guide, need),
  )
}

fn has_no_second_drive_in_shift(db: State, guide: GuideNumber, need: Need) -> Bool {
  claim result == every first: DriveNumber {
    every second: DriveNumber {
      if facts.takes_shift(db, first, guide, need) and facts.takes_shift(db, second, guide, need) {
        first == second
      }
    }
  }

  db.drives.count_by(it => it.duty, duty(guide, need)) <= 1
}

fn new_drives_suit_their_guides(before: State, after: State, tx: Tx) -> Bool {
  all_new_drives(before, after, drive => {
    guide = before.guides.get(drive.guide) else return false
    Need { day, language, asked_for, .. } = drive.need
    if language is some(wanted) and not guide.languages.has(wanted) { return false }

    (asked_for is none or asked_for == drive.guide)
      and not guide.has_left
      and not after.away.has((drive.guide, day))
      and not after.is_excused(drive.guide, drive.need)
      and day >= calendar.day_at(tx.now)
  })
}

fn passes_are_explained(before: State, after: State) -> Bool {
  all_new_drives(before, after, drive => explains_all_ahead(after, drive))
}

fn explains_all_ahead(db: State, drive: Drive) -> Bool {
  claim result == facts.explains_all_ahead(db, drive.passed, drive.need, drive.round, drive.guide)

  for row in db.guides.all() {
    (number, guide) = (row.key(), row.value())
    if guide.has_left or (guide.turns.next(), number) >= (drive.round, drive.guide) { continue }
    if not drive.passed.any(pass => pass.guide == number and is_true(db, pass, drive.need)) {
      return false
    }
  }

  true
}

fn is_true(db: State, pass: Pass, need: Need) -> Bool {
  claim result == facts.is_true(db, pass, need)

  match pass.reason {
    :by_name => need.asked_for is some(wanted) and wanted != pass.guide
    :away => db.away.has((pass.guide, need.day))
    :driving => db.is_driving(pass.guide, need)
    :excused => db.is_excused(pass.guide, need)
    :language =>
      need.language is some(wanted) and db.guides.get(pass.guide)?.languages.has(wanted) != true
  }
}

fn passes_were_ahead(before: State, after: State) -> Bool {
  all_new_drives(before, after, drive => lists_only_those_ahead(after, drive))
}

// They have to be in the order of the line, so nobody can be there twice.
fn lists_only_those_ahead(db: State, drive: Drive) -> Bool {
  claim result == facts.lists_only_those_ahead(db, drive.passed, drive.round, drive.guide)

  every i, pass in drive.passed {
    place_in_line(db, pass.guide) is some(place)
      and place < (drive.round, drive.guide)
      and (i == 0
        or (place_in_line(db, drive.passed[i - 1].guide) is some(ahead) and ahead < place))
  }
}

fn place_in_line(db: State, number: GuideNumber) -> (Round, GuideNumber)? {
  guide = try db.guides.get(number)
  if guide.has_left { none } else { (guide.turns.next(), number) }
}

// All that can happen to a saved drive is that it's marked, has its mark removed, or ends, and
// after that it never changes. Each step says who took it.
fn record_is_kept(before: State, after: State, tx: Tx) -> Bool {
  after.drives.all_changes(before.drives, (_, was, now) => {
    drive = now else return false
    earlier = was
      else return drive.ending is none
        and drive.mark is none
        and drive.removed_marks.is_empty()
        and drive.taken_back_in is none
        and drive.entered.user_id == tx.user_id

    if earlier.ending is not none { return false }
    if drive.ending is some(ending) {
      return earlier == Drive { ..drive, ending: none } and ending.stamp.user_id == tx.user_id
    }

    is_marked_or_unmarked(earlier, drive, Stamp { user_id: tx.user_id, at: tx.now })
  })
}

fn is_marked_or_unmarked(was: Drive, now: Drive, stamp: Stamp) -> Bool {
  marked = was.mark else return now == Drive { ..was, mark: stamp, taken_back_in: none }
  removal = RemovedMark { marked, removed: stamp }
  now == Drive {
    ..was,
    mark: none,
    removed_marks: was.removed_marks + [removal],
    taken_back_in: now.taken_back_in,
  }
}

fn marks_wait_for_their_day(before: State, after: State, tx: Tx) -> Bool {
  after.drives.all_changes(before.drives, (_, was, now) => {
    drive = now else return true
    drive.mark is none or drive.mark == was?.mark or drive.need.day <= calendar.day_at(tx.now)
  })
}

// Drives were given out by them, and rounds were missed.
fn past_days_away_are_kept(before: State, after: State, tx: Tx) -> Bool {
  after.away.all_changes(before.away, (key, _, _) => key.1 >= calendar.day_at(tx.now))
}

fn all_new_drives(before: State, after: State, rule: fn(Drive) -> Bool) -> Bool {
  after.drives.all_changes(before.drives, (_, was, now) => match (was, now) {
    (none, some(drive)) => rule(drive)
    else => true
  })
}
