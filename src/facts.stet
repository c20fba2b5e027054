// The words that the claims use, each defined by the saved rows alone. None of this is ever run.
import time { Date, YearMonth }
import ./drive { Drive, DriveNumber, Need, Pass, Reason }
import ./state { Fee, Guide, GuideNumber, State }
import ./turns { Round }

pub spec fn is_away(db: State, guide: GuideNumber, day: Date) -> Bool {
  db.away.row((guide, day)) is not none
}

pub spec fn is_driving(db: State, guide: GuideNumber, need: Need) -> Bool {
  any number: DriveNumber { takes_shift(db, number, guide, need) }
}

pub spec fn takes_shift(db: State, number: DriveNumber, guide: GuideNumber, need: Need) -> Bool {
  db.drives.row(number) is some(saved) and saved.ending is none and is_in_shift(saved, guide, need)
}

pub spec fn has_drive_on(db: State, guide: GuideNumber, day: Date) -> Bool {
  any number: DriveNumber {
    db.drives.row(number) is some(saved)
      and saved.ending is none
      and saved.guide == guide
      and saved.need.day == day
  }
}

pub spec fn has_gone_out(db: State, guide: GuideNumber, day: Date) -> Bool {
  any number: DriveNumber {
    db.drives.row(number) is some(saved)
      and saved.mark is not none
      and saved.guide == guide
      and saved.need.day == day
  }
}

pub spec fn has_drive_from(db: State, guide: GuideNumber, first: Date) -> Bool {
  any number: DriveNumber {
    db.drives.row(number) is some(saved)
      and saved.ending is none
      and saved.guide == guide
      and saved.need.day >= first
  }
}

// They have a drive that stands, and was entered after the one with this number.
pub spec fn has_drive_after(db: State, guide: GuideNumber, number: DriveNumber) -> Bool {
  any later: DriveNumber {
    later > number
      and db.drives.row(later) is some(saved)
      and saved.ending is none
      and saved.guide == guide
  }
}

// They've handed on a drive in that shift.
pub spec fn is_excused(db: State, guide: GuideNumber, need: Need) -> Bool {
  any number: DriveNumber {
    db.drives.row(number) is some(saved)
      and saved.ending?.kind == :handed_on
      and is_in_shift(saved, guide, need)
  }
}

spec fn is_in_shift(saved: Drive, guide: GuideNumber, need: Need) -> Bool {
  saved.guide == guide and saved.need.day == need.day and saved.need.shift == need.shift
}

pub spec fn has_driven(db: State, guide: GuideNumber, round: Round) -> Bool {
  any number: DriveNumber { takes_turn(db, number, guide, round) }
}

pub spec fn has_drives_in(db: State, round: Round) -> Bool {
  opaque
  any guide: GuideNumber {
    db.guides.row(guide) is not none and has_driven(db, guide, round)
  }
}

// This drive is using the turn, and hasn't been canceled or handed on.
pub spec fn takes_turn(db: State, number: DriveNumber, guide: GuideNumber, round: Round) -> Bool {
  db.drives.row(number) is some(saved)
    and saved.ending is none
    and saved.guide == guide
    and saved.round == round
}

pub spec fn is_true(db: State, pass: Pass, need: Need) -> Bool {
  match pass.reason {
    :by_name => need.asked_for is some(wanted) and wanted != pass.guide
    :away => is_away(db, pass.guide, need.day)
    :driving => is_driving(db, pass.guide, need)
    :excused => is_excused(db, pass.guide, need)
    :language =>
      need.language is some(wanted) and db.guides.row(pass.guide)?.languages.has(wanted) != true
  }
}

pub spec fn can_take(db: State, guide: GuideNumber, need: Need) -> Bool {
  is_in_line(db, guide) and every reason: Reason { not is_true(db, Pass { guide, reason }, need) }
}

// Whether a guide is in the line, and ahead of the turn that `other` has in `round`.
pub spec fn is_ahead(db: State, number: GuideNumber, round: Round, other: GuideNumber) -> Bool {
  db.guides.row(number) is some(guide)
    and not guide.has_left
    and (guide.turns.next(), number) < (round, other)
}

pub spec fn explains_all_ahead(
  db: State,
  passed: [Pass],
  need: Need,
  round: Round,
  guide: GuideNumber,
) -> Bool {
  every number: GuideNumber {
    if is_ahead(db, number, round, guide) {
      any pass in passed { pass.guide == number and is_true(db, pass, need) }
    }
  }
}

// Unless the visitors asked for someone, being away is the reason that's saved for each guide ahead
// who is. A round is missed by that record.
pub spec fn records_all_away(
  db: State,
  passed: [Pass],
  need: Need,
  round: Round,
  guide: GuideNumber,
) -> Bool {
  opaque
  every number: GuideNumber {
    if need.asked_for is none
        and is_ahead(db, number, round, guide)
        and is_away(db, number, need.day) {
      passed.has(Pass { guide: number, reason: :away })
    }
  }
}

// Each guide in `passed` is ahead of that turn, and of the next guide in the list.
pub spec fn lists_only_those_ahead(
  db: State,
  passed: [Pass],
  round: Round,
  guide: GuideNumber,
) -> Bool {
  every i, pass in passed {
    is_ahead(db, pass.guide, round, guide)
      and (i == 0
        or (db.guides.row(pass.guide) is some(them)
          and is_ahead(db, passed[i - 1].guide, them.turns.next(), pass.guide)))
  }
}

// ## Sign-ins

// All that happens to any guide is that they lose their sign-in.
pub spec fn only_unties(before: State, after: State) -> Bool {
  every number: GuideNumber {
    match (before.guides.row(number), after.guides.row(number)) {
      (some(was), some(now)) =>
        identical(now, was) or identical(now, Guide { ..was, account: none })
      (was, now) => was is none and now is none
    }
  }
}

// ## Rounds

pub spec fn numbers(db: State) -> [GuideNumber] { db.guides.entries().map(row => row.0) }

pub spec fn is_open(db: State, number: GuideNumber, round: Round) -> Bool {
  db.guides.row(number) is some(guide) and guide.turns.is_open(round)
}

pub spec fn is_in_line(db: State, number: GuideNumber) -> Bool {
  db.guides.row(number) is some(guide) and not guide.has_left
}

pub spec fn is_there(db: State, number: GuideNumber, day: Date) -> Bool {
  is_in_line(db, number) and not is_away(db, number, day)
}

pub spec fn is_free(db: State, number: GuideNumber, need: Need) -> Bool {
  is_there(db, number, need.day)
    and not is_driving(db, number, need)
    and not is_excused(db, number, need)
}

// More than half of the guides who are there on `day` no longer have their turn in `round`.
pub spec fn has_gone_by_on(db: State, round: Round, day: Date) -> Bool {
  opaque
  there = numbers(db).count(number => is_there(db, number, day))
  numbers(db).count(number => is_there(db, number, day) and not is_open(db, number, round)) * 2
    > there
}

// The same, leaving out those who missed the round on that day. They weren't there when it was
// counted, whatever they've taken back since.
pub spec fn has_still_gone_by(db: State, round: Round, day: Date) -> Bool {
  opaque
  counted = numbers(db).count(number => is_counted_again(db, number, round, day))
  numbers(db).count(number => {
    is_counted_again(db, number, round, day) and not is_open(db, number, round)
  }) * 2 > counted
}

pub spec fn is_counted_again(db: State, number: GuideNumber, round: Round, day: Date) -> Bool {
  is_there(db, number, day) and db.missed.row((round, number)) != day
}

// More than half of everyone in the line no longer has their turn in `round`.
pub spec fn has_gone_by(db: State, round: Round) -> Bool {
  in_line = numbers(db).count(number => is_in_line(db, number))
  numbers(db).count(number => is_in_line(db, number) and not is_open(db, number, round)) * 2
    > in_line
}

// Someone who joins the line may have a turn in a round that hasn't gone by. If the line is empty,
// the round has to be after every turn that has been used.
pub spec fn is_open_to_joiners(db: State, round: Round) -> Bool {
  opaque
  round >= 1
    and if any number: GuideNumber { is_in_line(db, number) } {
      not has_gone_by(db, round)
    } else {
      every number: GuideNumber {
        if db.guides.row(number) is some(guide) { guide.turns.fresh <= round }
      }
    }
}

// It follows the latest round that has gone by, or if the line is empty, every turn that has been
// used.
pub spec fn is_current(db: State, round: Round) -> Bool {
  opaque
  round >= 1
    and if any number: GuideNumber { is_in_line(db, number) } {
      (round == 1 or has_gone_by(db, round - 1))
        and every later: Round { later < round or not has_gone_by(db, later) }
    } else {
      (round == 1 or any number: GuideNumber { db.guides.row(number)?.turns.fresh == round })
        and every number: GuideNumber {
          if db.guides.row(number) is some(guide) { guide.turns.fresh <= round }
        }
    }
}

// `guide` was away for more than half of the round's drives. A round has at most one drive for each
// guide, so this counts the drivers.
pub spec fn is_away_for_most(db: State, guide: GuideNumber, round: Round) -> Bool {
  opaque
  drivers = numbers(db).count(driver => has_driven(db, driver, round))
  numbers(db).count(driver => drives_without(db, driver, round, guide)) * 2 > drivers
}

// `guide` was away for the drive that `driver` has in `round`.
pub spec fn drives_without(
  db: State,
  driver: GuideNumber,
  round: Round,
  guide: GuideNumber,
) -> Bool {
  any number: DriveNumber {
    db.drives.row(number) is some(saved)
      and saved.ending is none
      and saved.guide == driver
      and saved.round == round
      and was_away_for(db, guide, saved)
  }
}

// A drive that passed them over for being away counts, whatever they've taken back since.
pub spec fn was_away_for(db: State, guide: GuideNumber, drive: Drive) -> Bool {
  is_away(db, guide, drive.need.day) or drive.passed.has(Pass { guide, reason: :away })
}

// The four conditions in NOTES.md, under "Missing a round", for a drive in `round` on `day`. The
// round is counted in `after`, which has that drive.
pub spec fn is_due_to_miss(
  before: State,
  after: State,
  number: GuideNumber,
  round: Round,
  day: Date,
) -> Bool {
  has_gone_by_on(after, round, day)
    and is_in_line(before, number)
    and is_away(after, number, day)
    and is_away_for_most(after, number, round)
    and before.guides.row(number) is some(guide)
    and guide.turns.is_open(round)
    and guide.turns.next() < round
}

// The register has the same guides, and nothing about them has changed but their turns.
pub spec fn only_turns_differ(before: State, after: State) -> Bool {
  every number: GuideNumber {
    match (before.guides.row(number), after.guides.row(number)) {
      (some(was), some(now)) => identical(now, Guide { ..was, turns: now.turns })
      (was, now) => was is none and now is none
    }
  }
}

pub spec fn only_drivers_and_absentees_lose(before: State, after: State) -> Bool {
  every number: GuideNumber {
    every round: Round {
      if is_open(before, number, round) and not is_open(after, number, round) {
        has_driven(after, number, round)
          or (is_away_for_most(after, number, round)
            and after.missed.row((round, number)) is not none)
      }
    }
  }
}

pub spec fn cancels_drive(before: State, after: State, round: Round) -> Bool {
  any number: DriveNumber {
    before.drives.row(number) is some(saved)
      and saved.ending is none
      and saved.round == round
      and before.guides.row(saved.guide) is not none
      and after.drives.row(number)?.ending?.kind == :canceled
  }
}

// A drive that's given out takes its round from everyone who meets the four conditions.
pub spec fn all_who_are_due_miss(before: State, after: State) -> Bool {
  every number: DriveNumber {
    if before.drives.row(number) is none and after.drives.row(number) is some(saved) {
      every guide: GuideNumber {
        if is_due_to_miss(before, after, guide, saved.round, saved.need.day) {
          after.missed.row((saved.round, guide)) == saved.need.day
        }
      }
    }
  }
}

// After a cancellation, a turn in its round stays missed only if someone is still driving in that
// round, and it has still gone by.
pub spec fn all_who_are_due_get_it_back(before: State, after: State) -> Bool {
  every key: (Round, GuideNumber) {
    if after.missed.row(key) is some(day) and cancels_drive(before, after, key.0) {
      has_drives_in(after, key.0) and has_still_gone_by(after, key.0, day)
    }
  }
}

pub spec fn only_those_due_miss(before: State, after: State, round: Round, day: Date) -> Bool {
  every key: (Round, GuideNumber) {
    after.missed.row(key) == before.missed.row(key)
      or (before.missed.row(key) is none
        and key.0 == round
        and after.missed.row(key) == day
        and is_due_to_miss(before, after, key.1, round, day)
        and after.guides.row(key.1)?.turns.is_open(round) == false
        and not has_driven(after, key.1, round))
  }
}

pub spec fn places_are_kept(before: State, after: State) -> Bool {
  every number: GuideNumber {
    if before.guides.row(number) is some(was) {
      after.guides.row(number) is some(now)
        and (now.turns.is_open(was.turns.next()) or has_driven(after, number, was.turns.next()))
    }
  }
}

pub spec fn only_ended_drives_give_turns(before: State, after: State) -> Bool {
  every number: GuideNumber {
    every round: Round {
      if is_open(after, number, round) and not is_open(before, number, round) {
        has_driven(before, number, round)
          and not has_driven(after, number, round)
          and after.missed.row((round, number)) is none
      }
    }
  }
}

// ## Pay

// The fee that started last, on or before `day`.
pub spec fn fee_on(db: State, day: Date) -> Fee? {
  opaque

  claim (result is none) == every start: Date { start > day or db.fees.row(start) is none }
  claim every start: Date {
    if is_in_force(db, start, day) { result == db.fees.row(start) }
  }

  claim result is none or any start: Date { is_in_force(db, start, day) }

  db.fees.entries().last_where(row => row.0 <= day)?.1
}

pub spec fn is_in_force(db: State, start: Date, day: Date) -> Bool {
  db.fees.row(start) is not none
    and start <= day
    and every next: Date { next <= start or next > day or db.fees.row(next) is none }
}

pub spec fn is_settled(db: State, month: YearMonth) -> Bool {
  any later: YearMonth { later >= month and db.closed.row(later) is not none }
}

// It follows the last closed month, or if there's none, has the earliest drive.
pub spec fn is_next_to_close(db: State, month: YearMonth) -> Bool {
  if every other: YearMonth { db.closed.row(other) is none } {
    (any number: DriveNumber { db.drives.row(number)?.need.day.year_month() == month })
      and every number: DriveNumber {
        if db.drives.row(number) is some(saved) { saved.need.day.year_month() >= month }
      }
  } else {
    not is_settled(db, month) and any last: YearMonth {
      db.closed.row(last) is not none and last.plus_months(1) == month
    }
  }
}

pub spec fn needs_attention(db: State, number: DriveNumber, month: YearMonth, today: Date) -> Bool {
  db.drives.row(number) is some(saved)
    and saved.need.day.year_month() <= month
    and if saved.mark is none {
      saved.ending is none and saved.need.day <= today
    } else {
      fee_on(db, saved.need.day) is none
    }
}

pub spec fn drive_numbers(db: State) -> [DriveNumber] { db.drives.entries().map(row => row.0) }

// A guide's drive is on its own month's sheet if it's marked, or was when that month was closed. In
// that last case it's also on the sheet that takes its pay back.
pub spec fn is_on_sheet(
  db: State,
  number: DriveNumber,
  month: YearMonth,
  guide: GuideNumber,
) -> Bool {
  db.drives.row(number) is some(saved)
    and saved.guide == guide
    and (saved.mark is not none or saved.taken_back_in is not none)
    and (saved.need.day.year_month() == month or saved.taken_back_in == month)
}

pub spec fn sheet_drives(db: State, month: YearMonth, guide: GuideNumber) -> [DriveNumber] {
  drive_numbers(db).filter(number => is_on_sheet(db, number, month, guide))
}

pub spec fn is_correction(db: State, number: DriveNumber, month: YearMonth) -> Bool {
  db.drives.row(number)?.taken_back_in == month
}

pub spec fn fee_for(db: State, number: DriveNumber) -> Int {
  saved = db.drives.row(number) else return 0
  fee_on(db, saved.need.day) else 0
}

// A closed month keeps its own, and those before the first closed one have none.
pub spec fn allowance_in(db: State, month: YearMonth) -> Int {
  if is_settled(db, month) { db.closed.row(month)?.allowance else 0 } else { db.allowance }
}

pub spec fn needs_foreign_language(need: Need) -> Bool {
  need.language
    is some(:english | :french | :german | :italian | :japanese | :mandarin | :russian | :spanish)
}

pub spec fn allowance_for(db: State, number: DriveNumber) -> Int {
  saved = db.drives.row(number) else return 0
  is_due = needs_foreign_language(saved.need) and fee_on(db, saved.need.day) is not none
  if is_due { allowance_in(db, saved.need.day.year_month()) } else { 0 }
}

pub spec fn pay_for(db: State, number: DriveNumber) -> Int {
  fee_for(db, number) + allowance_for(db, number)
}

// What a drive that's on a month's sheet adds to it.
pub spec fn amount(db: State, number: DriveNumber, month: YearMonth) -> Int {
  if is_correction(db, number, month) { -pay_for(db, number) } else { pay_for(db, number) }
}

pub spec fn total(db: State, month: YearMonth, guide: GuideNumber) -> Int {
  sheet_drives(db, month, guide).sum(number => amount(db, number, month))
}

pub spec fn pay_if_marked(db: State, number: DriveNumber, guide: GuideNumber) -> Int {
  is_theirs =
    db.drives.row(number) is some(saved) and saved.guide == guide and saved.mark is not none
  if is_theirs { pay_for(db, number) } else { 0 }
}

// Each closed month is still closed, with the same drives on its sheet, for the same amounts.
pub spec fn closed_sheets_are_kept(before: State, after: State) -> Bool {
  every month: YearMonth {
    if before.closed.row(month) is some(closing) {
      after.closed.row(month) == closing and every number: DriveNumber {
        every guide: GuideNumber {
          is_on_sheet(after, number, month, guide) == is_on_sheet(before, number, month, guide)
            and if is_on_sheet(before, number, month, guide) {
              is_correction(after, number, month) == is_correction(before, number, month)
                and fee_for(after, number) == fee_for(before, number)
                and allowance_for(after, number) == allowance_for(before, number)
            }
        }
      }
    }
  }
}
