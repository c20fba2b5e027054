// What's true of the sheets taken together. `sheet_for` claims that they show these figures.
part of pay

// `months` is any list that has each of a guide's sheets once.
pub proof fn totals_are_the_pay_of_marked_drives(
  db: State,
  guide: GuideNumber,
  months: [YearMonth],
) {
  require months.strictly_sorted((a, b) => a < b)
  require every month: YearMonth {
    months.has(month)
      or every number: DriveNumber { not facts.is_on_sheet(db, number, month, guide) }
  }

  claim months.sum(month => facts.total(db, month, guide))
    == facts.drive_numbers(db).sum(number => facts.pay_if_marked(db, number, guide))

  numbers = facts.drive_numbers(db)
  prove every month in months {
    facts.total(db, month, guide) == numbers.sum(number => share(db, number, month, guide))
  } by {
    total_is_the_shares(db, month, guide)
  }

  prove every number in numbers {
    facts.pay_if_marked(db, number, guide) == months.sum(month => share(db, number, month, guide))
  } by {
    shares_so_far(db, number, guide, months)
  }

  sum_by_rows_or_columns(
    months,
    numbers,
    (month, number) => share(db, number, month, guide),
    month => facts.total(db, month, guide),
    number => facts.pay_if_marked(db, number, guide),
  )
}

// What one drive adds to one sheet's total for a guide.
spec fn share(db: State, number: DriveNumber, month: YearMonth, guide: GuideNumber) -> Int {
  if facts.is_on_sheet(db, number, month, guide) { facts.amount(db, number, month) } else { 0 }
}

proof fn total_is_the_shares(db: State, month: YearMonth, guide: GuideNumber) {
  claim facts.total(db, month, guide)
    == facts.drive_numbers(db).sum(number => share(db, number, month, guide))

  filter_sum(
    facts.drive_numbers(db),
    number => facts.is_on_sheet(db, number, month, guide),
    number => facts.amount(db, number, month),
  )
}

// A drive is paid for on one sheet at most, and taken back on one at most.
proof fn shares_so_far(db: State, number: DriveNumber, guide: GuideNumber, months: [YearMonth]) {
  require months.strictly_sorted((a, b) => a < b)
  claim if db.drives.row(number) is some(saved) {
    own = saved.need.day.year_month()
    paid = if months.has(own) { share(db, number, own, guide) } else { 0 }
    taken = if saved.taken_back_in is some(later) and months.has(later) {
      share(db, number, later, guide)
    } else {
      0
    }

    months.sum(month => share(db, number, month, guide)) == paid + taken
  }

  if months.size > 0 { shares_so_far(db, number, guide, months[..months.size - 1]) }
}

// Over any sheets, a drive brings in no more than its fee and one allowance, and only its fee
// unless it needed a foreign language.
pub proof fn no_drive_is_overpaid(
  db: State,
  number: DriveNumber,
  guide: GuideNumber,
  months: [YearMonth],
) {
  require months.strictly_sorted((a, b) => a < b)
  claim if db.drives.row(number) is some(saved) {
    extra = months.sum(month => share(db, number, month, guide)) - facts.fee_for(db, number)
    extra <= facts.allowance_in(db, saved.need.day.year_month())
      and (extra <= 0 or (saved.guide == guide and facts.needs_foreign_language(saved.need)))
  }

  shares_so_far(db, number, guide, months)
}

// `State.rules` proves `closed_sheets_are_kept` of every change.
pub proof fn closed_figures_never_change(
  before: State,
  after: State,
  month: YearMonth,
  guide: GuideNumber,
) {
  require facts.closed_sheets_are_kept(before, after), before.closed.row(month) is not none
  claim identical(facts.sheet_drives(before, month, guide), facts.sheet_drives(after, month, guide))
  claim every figures: Figures {
    are_right(before, month, guide, figures) == are_right(after, month, guide, figures)
  }

  prove every number in facts.sheet_drives(before, month, guide) {
    facts.is_correction(before, number, month) == facts.is_correction(after, number, month)
      and facts.amount(before, number, month) == facts.amount(after, number, month)
  }

  same_members_sorted(
    facts.sheet_drives(before, month, guide),
    facts.sheet_drives(after, month, guide),
    (a, b) => a < b,
  )
}
