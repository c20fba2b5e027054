// The rules that State holds every change to. They're written apart from the code that makes the
// changes, so that one slip can't alter both, and share only helpers whose answers are proved.
import time { Date, YearMonth }
import server/members { Member }
import server/saved_state { Tx }
import ../share/calendar
import ./attention
import ./drive { Drive, DriveNumber, Need, Pass, RemovedMark, Stamp, duty }
import ./facts
import ./roles
import ./rounds
import ./state { Guide, GuideNumber, State }
import ./turns { Round, Turns }

pub fn is_within_rights(before: State, after: State, tx: Tx) -> Bool {
  if roles.is_officer(tx.role) { return true }
  if not after.fees.all_changes(before.fees, (_, _, _) => false) { return false }
  if not after.closed.all_changes(before.closed, (_, _, _) => false) { return false }
  if after.allowance != before.allowance { return false }
  if roles.is_staff(tx.role) {
    return after.guides.all_changes(
      before.guides,
      (_, was, now) => (was?.has_left == true) == (now?.has_left == true),
    )
      and after.drives.all_changes(
        before.drives,
        (_, was, now) => was?.mark is none or now?.mark == was?.mark,
      )
  }

  after.names.all_changes(before.names, (id, _, _) => id == tx.user_id)
    and after.senders.all_changes(before.senders, (id, _, now) => id == tx.user_id and now is none)
    and after.guides.all_changes(before.guides, (_, was, now) => is_own_edit(was, now, tx.user_id))
    and after.drives.all_changes(before.drives, (_, _, _) => false)
    and after.missed.all_changes(before.missed, (_, _, _) => false)
    and after.away.all_changes(before.away, (key, _, _) => {
      before.guides.get(key.0)?.account == tx.user_id
    })
}

// All that a guide may change in their own entry is the languages.
fn is_own_edit(was: Guide?, now: Guide?, user_id: Str) -> Bool {
  (some(old_guide), some(new_guide)) = (was, now) else return false
  old_guide.account == user_id
    and new_guide == Guide { ..old_guide, languages: new_guide.languages }
}

// A drive shows the names of the accounts that entered and ended it. Someone who is only invited
// hasn't done either.
pub fn names_are_changed_from_above(
  before: State,
  after: State,
  rank: Int,
  member_with: fn(Str) -> Member?,
) -> Bool {
  after.names.all_changes(before.names, (id, was, _) => {
    member = member_with(id) else return true
    was is none or member.invited or member.role < rank
  })
}

// An account that's only invited isn't in use yet.
pub fn accounts_in_use_are_tied_by_officers(
  before: State,
  after: State,
  rank: Int,
  member_with: fn(Str) -> Member?,
) -> Bool {
  roles.is_officer(rank)
    or after.guides.all_new_values(
      before.guides,
      guide => guide.account,
      account => account is not some(id) or member_with(id)?.invited != false,
    )
}

pub fn senders_act_for_themselves(before: State, after: State, tx: Tx) -> Bool {
  after.senders.all_changes(before.senders, (_, _, now) => now is none or now == tx.user_id)
}

// A rule can't see which accounts have changed, so this reads every open invitation.
pub fn senders_keep_their_rights(db: State, member_with: fn(Str) -> Member?) -> Bool {
  for row in db.senders.all() {
    (some(invitee), some(sender)) =
      (member_with(row.key()), member_with(row.value())) else return false
    if not invitee.invited or sender.disabled { return false }
    if not roles.is_staff(sender.role) or sender.role < invitee.role { return false }
  }

  true
}

// Otherwise its link would let someone join in the guide's name.
pub fn untied_invitations_end(
  before: State,
  after: State,
  member_with: fn(Str) -> Member?,
) -> Bool {
  after.guides.all_changes(before.guides, (_, was, now) => {
    id = was?.account else return true
    if now?.account == id { return true }
    member = member_with(id) else return true
    not member.invited or roles.is_staff(member.role)
  })
}

pub fn has_no_shared_account(before: State, after: State) -> Bool {
  after.guides.all_new_values(
    before.guides,
    guide => guide.account,
    account => account is not some(id) or has_one_guide_at_most(after, id),
  )
}

fn has_one_guide_at_most(db: State, id: Str) -> Bool {
  claim result == every first: GuideNumber {
    every second: GuideNumber {
      if db.guides.row(first)?.account == id and db.guides.row(second)?.account == id {
        first == second
      }
    }
  }

  db.guides.count_by(it => it.account, id) <= 1
}

pub fn has_no_double_booking(before: State, after: State) -> Bool {
  after.drives.all_new_values(
    before.drives,
    drive => (drive.ending is none, drive.guide, drive.need),
    ((is_standing, guide, need)) => not is_standing or has_one_drive_at_most(after, guide, need),
  )
}

fn has_one_drive_at_most(db: State, guide: GuideNumber, need: Need) -> Bool {
  claim result == every first: DriveNumber {
    every second: DriveNumber {
      if facts.takes_shift(db, first, guide, need) and facts.takes_shift(db, second, guide, need) {
        first == second
      }
    }
  }

  db.drives.count_by(it => it.duty, duty(guide, need)) <= 1
}

pub fn new_drives_suit_their_guides(before: State, after: State, tx: Tx) -> Bool {
  all_new_drives(before, after, drive => {
    guide = before.guides.get(drive.guide) else return false
    Need { day, language, asked_for, .. } = drive.need
    if language is some(wanted) and not guide.languages.has(wanted) { return false }

    (asked_for is none or asked_for == drive.guide)
      and not guide.has_left
      and not after.away.has((drive.guide, day))
      and not after.is_excused(drive.guide, drive.need)
      and day >= calendar.day_at(tx.now)
  })
}

pub fn passes_are_explained(before: State, after: State) -> Bool {
  all_new_drives(before, after, drive => explains_all_ahead(after, drive))
}

fn explains_all_ahead(db: State, drive: Drive) -> Bool {
  claim result == facts.explains_all_ahead(db, drive.passed, drive.need, drive.round, drive.guide)

  for row in db.guides.all() {
    (number, guide) = (row.key(), row.value())
    if guide.has_left or (guide.turns.next(), number) >= (drive.round, drive.guide) { continue }
    if not drive.passed.any(pass => pass.guide == number and is_true(db, pass, drive.need)) {
      return false
    }
  }

  true
}

fn is_true(db: State, pass: Pass, need: Need) -> Bool {
  claim result == facts.is_true(db, pass, need)

  match pass.reason {
    :by_name => need.asked_for is some(wanted) and wanted != pass.guide
    :away => db.away.has((pass.guide, need.day))
    :driving => db.is_driving(pass.guide, need)
    :excused => db.is_excused(pass.guide, need)
    :language =>
      need.language is some(wanted) and db.guides.get(pass.guide)?.languages.has(wanted) != true
  }
}

pub fn passes_were_ahead(before: State, after: State) -> Bool {
  all_new_drives(before, after, drive => lists_only_those_ahead(after, drive))
}

// They have to be in the order of the line, so nobody can be there twice.
fn lists_only_those_ahead(db: State, drive: Drive) -> Bool {
  claim result == facts.lists_only_those_ahead(db, drive.passed, drive.round, drive.guide)

  every i, pass in drive.passed {
    place_in_line(db, pass.guide) is some(place)
      and place < (drive.round, drive.guide)
      and (i == 0
        or (place_in_line(db, drive.passed[i - 1].guide) is some(ahead) and ahead < place))
  }
}

fn place_in_line(db: State, number: GuideNumber) -> (Round, GuideNumber)? {
  guide = try db.guides.get(number)
  if guide.has_left { none } else { (guide.turns.next(), number) }
}

pub fn drives_use_turns(before: State, after: State) -> Bool {
  all_new_drives(before, after, drive => {
    before.guides.get(drive.guide)?.turns.next() == drive.round
      and after.guides.get(drive.guide)?.turns.is_open(drive.round) == false
  })
}

pub fn places_are_kept(before: State, after: State) -> Bool {
  after.guides.all_changes(before.guides, (number, was, now) => {
    place = was?.turns.next() else return true
    guide = now else return false
    was?.has_left == true or guide.turns.is_open(place) or after.has_driven(number, place)
  })
}

// A guide who is put back on the line is left to `joiners_have_rounds_to_come`.
pub fn lost_turns_are_explained(before: State, after: State) -> Bool {
  after.guides.all_changes(before.guides, (number, was, now) => {
    (some(old_guide), some(new_guide)) = (was, now) else return true
    if old_guide.has_left and not new_guide.has_left { return true }
    old_guide.turns.all_open_but_not_in(new_guide.turns, round => {
      after.has_driven(number, round) or not was_there_for_half(after, number, round)
    })
  })
}

fn was_there_for_half(db: State, guide: GuideNumber, round: Round) -> Bool {
  claim result == not facts.is_away_for_most(db, guide, round)

  var there = 0, away = 0
  numbers = db.guides.all().keys()
  prove identical(numbers, facts.numbers(db))
  for done, driver in numbers {
    invariant there + away == numbers[..done].count(it => facts.has_driven(db, it, round))
    invariant away == numbers[..done].count(it => facts.drives_without(db, it, round, guide))

    (_, drive) = db.drive_in_turn(driver, round) else continue
    if db.away.has((guide, drive.need.day)) or drive.passed.has(Pass { guide, reason: :away }) {
      away += 1
    } else {
      there += 1
    }
  }

  there >= away
}

// This has the same exception.
pub fn lost_turns_are_on_record(before: State, after: State) -> Bool {
  after.guides.all_changes(before.guides, (number, was, now) => {
    (some(old_guide), some(new_guide)) = (was, now) else return true
    if old_guide.has_left and not new_guide.has_left { return true }
    old_guide.turns.all_open_but_not_in(new_guide.turns, round => {
      after.has_driven(number, round) or after.missed.has((round, number))
    })
  })
}

// A new guide has a turn in each round that hasn't gone by, and in no other. One who is put back
// keeps just those of theirs.
pub fn joiners_have_rounds_to_come(before: State, after: State) -> Bool {
  after.guides.all_changes(before.guides, (number, was, now) => {
    guide = now else return true
    if was is some(old_guide) and (guide.has_left or not old_guide.has_left) { return true }
    to_come = rounds.open_to_joiners(before)
    old_turns = was?.turns else to_come
    (was is not none or before.guides.size() < number <= after.guides.size())
      and guide.turns.all_open_but_not_in(to_come, _ => false)
      and old_turns.all_open_but_not_in(guide.turns, round => not to_come.is_open(round))
  })
}

pub fn gained_turns_are_explained(before: State, after: State) -> Bool {
  after.guides.all_changes(before.guides, (number, was, now) => {
    (some(old_guide), some(new_guide)) = (was, now) else return true
    new_guide.turns.all_open_but_not_in(old_guide.turns, round => {
      (before.has_driven(number, round) or before.missed.has((round, number)))
        and not after.has_driven(number, round)
        and not after.missed.has((round, number))
    })
  })
}

// A round is recorded as missed just as its turn is lost, on the four conditions in NOTES.md.
pub fn new_misses_are_due(before: State, after: State) -> Bool {
  after.missed.all_changes(before.missed, (key, was, now) => {
    (round, number) = key
    day = now else return true
    (some(old_guide), some(new_guide)) =
      (before.guides.get(number), after.guides.get(number)) else return false
    was is none
      and gives_out_drive(before, after, round, day)
      and rounds.is_over(after, round, day)
      and after.away.has((number, day))
      and old_guide.turns.is_open(round)
      and old_guide.turns.next() < round
      and not new_guide.turns.is_open(round)
      and not after.has_driven(number, round)
  })
}

pub fn only_those_in_line_miss(before: State, after: State) -> Bool {
  after.missed.all_changes(before.missed, (key, _, now) => {
    now is none
      or (before.guides.get(key.1)?.has_left == false
        and after.guides.get(key.1)?.has_left == false)
  })
}

fn gives_out_drive(before: State, after: State, round: Round, day: Date) -> Bool {
  any number in before.drives.size() + 1..=after.drives.size() {
    after.drives.get(number) is some(drive) and drive.round == round and drive.need.day == day
  }
}

// A missed round is only struck out as its turn comes back, by a cancellation that leaves it not
// gone by, or with no drives.
pub fn removed_misses_are_due(before: State, after: State) -> Bool {
  after.missed.all_changes(before.missed, (key, was, now) => {
    (round, number) = key
    (some(day), none) = (was, now) else return true
    after.guides.get(number)?.turns.is_open(round) == true
      and cancels_drive(before, after, round)
      and not (rounds.is_over(after, round, day) and after.has_drives_in(round))
  })
}

fn cancels_drive(before: State, after: State, round: Round) -> Bool {
  claim result == facts.cancels_drive(before, after, round)

  guides = before.guides.all().keys()
  for guide in guides {
    if cancels_turn(before, after, guide, round) { return true }
  }

  false
}

// This runs for every guide at each turn that comes back, so it doesn't copy the drives.
fn cancels_turn(before: State, after: State, guide: GuideNumber, round: Round) -> Bool {
  claim result == any number: DriveNumber {
    facts.takes_turn(before, number, guide, round)
      and after.drives.row(number)?.ending?.kind == :canceled
  }

  numbers = before.drives.all_with_key(it => it.turn, (guide, round)).keys()
  prove every number: DriveNumber {
    numbers.has(number) == facts.takes_turn(before, number, guide, round)
  }

  numbers.any(number => after.drives.read(number, drive => drive.ending?.kind == :canceled) == true)
}

pub fn endings_give_turns_back(before: State, after: State) -> Bool {
  after.drives.all_changes(before.drives, (_, was, now) => {
    drive = was else return true
    now?.ending == drive.ending
      or after.guides.get(drive.guide)?.turns.is_open(drive.round) != false
  })
}

// All that can happen to a saved drive is that it's marked, has its mark removed, or ends, and
// after that it never changes. Each step says who took it.
pub fn record_is_kept(before: State, after: State, tx: Tx) -> Bool {
  after.drives.all_changes(before.drives, (_, was, now) => {
    drive = now else return false
    earlier = was
      else return drive.ending is none
        and drive.mark is none
        and drive.removed_marks.is_empty()
        and drive.taken_back_in is none
        and drive.entered.user_id == tx.user_id

    if earlier.ending is not none { return false }
    if drive.ending is some(ending) {
      return earlier == Drive { ..drive, ending: none } and ending.stamp.user_id == tx.user_id
    }

    is_marked_or_unmarked(earlier, drive, Stamp { user_id: tx.user_id, at: tx.now })
  })
}

fn is_marked_or_unmarked(was: Drive, now: Drive, stamp: Stamp) -> Bool {
  marked = was.mark else return now == Drive { ..was, mark: stamp, taken_back_in: none }
  removal = RemovedMark { marked, removed: stamp }
  now == Drive {
    ..was,
    mark: none,
    removed_marks: was.removed_marks + [removal],
    taken_back_in: now.taken_back_in,
  }
}

pub fn marks_wait_for_their_day(before: State, after: State, tx: Tx) -> Bool {
  after.drives.all_changes(before.drives, (_, was, now) => {
    drive = now else return true
    drive.mark is none or drive.mark == was?.mark or drive.need.day <= calendar.day_at(tx.now)
  })
}

pub fn past_is_left_to_officers(before: State, after: State, tx: Tx) -> Bool {
  roles.is_officer(tx.role)
    or after.drives.all_old_rows(before.drives, drive => drive.need.day >= calendar.day_at(tx.now))
}

// Drives were given out by them, and rounds were missed.
pub fn past_days_away_are_kept(before: State, after: State, tx: Tx) -> Bool {
  after.away.all_changes(before.away, (key, _, _) => key.1 >= calendar.day_at(tx.now))
}

pub fn months_close_when_due(before: State, after: State, tx: Tx) -> Bool {
  today = calendar.day_at(tx.now)
  after.closed.all_changes(before.closed, (month, was, now) => {
    (none, some(closing)) = (was, now) else return true
    closing.stamp == Stamp { user_id: tx.user_id, at: tx.now }
      and month.last_day() < today
      and before.next_to_close() == month
      and attention.numbers(before, month, today).is_empty()
  })
}

pub fn months_close_with_the_allowance(before: State, after: State) -> Bool {
  after.closed.all_changes(before.closed, (_, was, now) => {
    (none, some(closing)) = (was, now) else return true
    closing.allowance == before.allowance
  })
}

// Nothing changes that a closed month's sheet is worked out from.
pub fn closed_months_are_kept(before: State, after: State) -> Bool {
  after.closed.all_old_rows(before.closed, _ => false)
    and after.fees.all_changes(
      before.fees,
      (start, _, _) => not before.is_settled(start.year_month()),
    )
    and after.drives.all_changes(
      before.drives,
      (_, was, now) => closed_sheets_with(before, was) == closed_sheets_with(before, now),
    )
}

// The month that paid for a drive and the one that took that back, where those are closed.
fn closed_sheets_with(db: State, drive: Drive?) -> (YearMonth?, YearMonth?) {
  (if_closed(db, drive?.earned_in()), if_closed(db, drive?.taken_back_in))
}

fn if_closed(db: State, month: YearMonth?) -> YearMonth? {
  if db.is_settled(try month) { month } else { none }
}

pub fn corrections_are_due(before: State, after: State) -> Bool {
  after.drives.all_changes(before.drives, (_, was, now) => {
    drive = now else return true
    if drive.taken_back_in is none or drive.taken_back_in == was?.taken_back_in { return true }
    before.is_settled(drive.need.day.year_month()) and drive.taken_back_in == before.next_to_close()
  })
}

fn all_new_drives(before: State, after: State, rule: fn(Drive) -> Bool) -> Bool {
  after.drives.all_changes(before.drives, (_, was, now) => match (was, now) {
    (none, some(drive)) => rule(drive)
    else => true
  })
}
