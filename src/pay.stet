// Each month's pay sheet. It's worked out from the drives, the fees and the allowance whenever it's
// asked for.
part proofs/pay

import fields
import time { Date, YearMonth }
import server/backend { Now, User }
import ../share/calendar
import ./access
import ./drive { Drive, DriveNumber, Need }
import ./drives { Signature, signature }
import ./facts
import ./guides { Badge, badge }
import ./state { Allowance, Fee, GuideNumber, State }

// One drive on a guide's sheet. `amount` is 0 if it has no fee, and below that for a correction.
// `allowance` is the part of it that's for the drive's language.
pub data PaidDrive {
  key number: DriveNumber,
  need: Need,
  party: Text,
  amount: Int,
  allowance: Int,
  is_correction: Bool,
}

pub PaidDrive is fields.Fields

pub data Figures { drives: Int, earnings: Int, corrections: Int, total: Int }
pub data Row { guide: Badge, figures: Figures }

pub Row is fields.Fields

pub data Sheet { month: YearMonth, rows: List<Row>, total: Int, closed: Signature? }

// With no month, this gives the present one's.
export query sheet(_: User, db: State, now: Now, chosen: YearMonth?) -> Sheet {
  sheet_for(db, chosen else calendar.day_at(now).year_month())
}

pub fn sheet_for(db: State, month: YearMonth) -> Sheet {
  claim result.month == month and (result.closed is none) == (db.closed.row(month) is none)
  claim result.rows.map(row => row.guide.number)
    == facts.numbers(db).filter(guide => not facts.sheet_drives(db, month, guide).is_empty())
  claim every row in result.rows { are_right(db, month, row.guide.number, row.figures) }
  claim result.total == result.rows.sum(row => row.figures.total)

  var rows = List<Row>()
  numbers = db.guides.all().keys()
  prove identical(numbers, facts.numbers(db))
  for done, guide in numbers {
    invariant rows.map(row => row.guide.number)
      == numbers[..done].filter(it => not facts.sheet_drives(db, month, it).is_empty())
    invariant every row in rows { are_right(db, month, row.guide.number, row.figures) }

    if figures_for(db, month, guide) is some(figures) {
      rows.push(Row { guide: badge(db, guide), figures })
    }
  }

  closed = db.closed.get(month).map(closing => signature(db, closing.stamp))
  Sheet { month, total: rows.sum(row => row.figures.total), rows, closed }
}

pub data Statement { guide: Badge, lines: List<PaidDrive>, total: Int }

// The drives behind one row of a sheet, in the order that they were driven.
export query statement(_: User, db: State, month: YearMonth, guide: GuideNumber) -> Statement {
  claim if succeeds {
    every paid in result.lines { is_paid_rightly(db, month, paid) }
  }

  name = access.guide(db, guide).name
  own = paid_drives(db, month, guide)
  Statement {
    guide: Badge { number: guide, name },
    lines: own.sorted_by(paid => (paid.need.day, Int(paid.need.shift))),
    total: own.sum(paid => paid.amount),
  }
}

fn figures_for(db: State, month: YearMonth, guide: GuideNumber) -> Figures? {
  claim (result is none) == facts.sheet_drives(db, month, guide).is_empty()
  claim if result is some(figures) { are_right(db, month, guide, figures) }

  own = paid_drives(db, month, guide)
  if own.is_empty() { return none }
  total = own.sum(paid => paid.amount)
  corrections = own.sum(paid => if paid.is_correction { paid.amount } else { 0 })
  Figures {
    drives: own.count(paid => not paid.is_correction),
    earnings: total - corrections,
    corrections,
    total,
  }
}

spec fn are_right(db: State, month: YearMonth, guide: GuideNumber, figures: Figures) -> Bool {
  opaque
  own = facts.sheet_drives(db, month, guide)
  figures.drives == own.count(number => not facts.is_correction(db, number, month))
    and figures.corrections == own.sum(number => if facts.is_correction(db, number, month) {
      facts.amount(db, number, month)
    } else {
      0
    })
    and figures.total == facts.total(db, month, guide)
    and figures.earnings + figures.corrections == figures.total
}

fn paid_drives(db: State, month: YearMonth, guide: GuideNumber) -> List<PaidDrive> {
  claim identical(result.map(paid => paid.number), facts.sheet_drives(db, month, guide))
  claim every paid in result { is_paid_rightly(db, month, paid) }

  fees = db.fees.all().to_list()
  drives_on_sheet(db, month, guide).map(number => paid_drive(db, fees, month, number))
}

fn drives_on_sheet(db: State, month: YearMonth, guide: GuideNumber) -> List<DriveNumber> {
  claim identical(result, facts.sheet_drives(db, month, guide))

  numbers = db.drives.all_with_key(it => it.pay, (month, guide)).keys()
  prove every number: DriveNumber {
    numbers.has(number) == facts.is_on_sheet(db, number, month, guide)
  }

  proof same_members_sorted(numbers, facts.sheet_drives(db, month, guide), (a, b) => a < b)
  numbers
}

// A closed month's fees and allowance never change, so a correction takes back just what was paid.
fn paid_drive(db: State, fees: [(Date, Fee)], month: YearMonth, number: DriveNumber) -> PaidDrive {
  proved require identical(fees, db.fees.entries())
  claim result.number == number and is_paid_rightly(db, month, result)

  saved = db.drives.get(number) else panic("a drive is never erased")
  fee = fees.last_where(row => row.0 <= saved.need.day)?.1
  allowance = if fee is none { 0 } else { allowance_for(db, saved.need) }
  earned = (fee else 0) + allowance
  is_correction = saved.taken_back_in == month
  PaidDrive {
    number,
    need: saved.need,
    party: saved.party,
    amount: if is_correction { -earned } else { earned },
    allowance: if is_correction { -allowance } else { allowance },
    is_correction,
  }
}

fn allowance_for(db: State, need: Need) -> Allowance {
  if need.language?.is_foreign() != true { return 0 }
  month = need.day.year_month()
  if db.closed.get(month) is some(closing) { return closing.allowance }

  // The months before the first closed one have nothing to pay.
  if db.is_settled(month) { 0 } else { db.allowance }
}

spec fn is_paid_rightly(db: State, month: YearMonth, paid: PaidDrive) -> Bool {
  paid.amount == facts.amount(db, paid.number, month)
    and paid.allowance
      == facts.allowance_for(db, paid.number) * (if paid.is_correction { -1 } else { 1 })
    and paid.is_correction == facts.is_correction(db, paid.number, month)
}
