// The drives that have to be dealt with before a month can be closed.
import fields
import time { Date, YearMonth }
import extra/data_table { Query, ServerPage }
import server/backend { Now, User }
import ../share/calendar
import ./access
import ./drive { DriveNumber, Need }
import ./facts
import ./guides { Badge, badge }
import ./state { State }

// All that need attention, in `month` or before it.
pub fn numbers(db: State, month: YearMonth, today: Date) -> List<DriveNumber> {
  claim every number: DriveNumber {
    result.has(number) == facts.needs_attention(db, number, month, today)
  }

  unmarked(db, month, today) + without_fee(db, month)
}

// Those that are neither marked nor ended, up to today, from the earliest day on.
fn unmarked(db: State, month: YearMonth, today: Date) -> List<DriveNumber> {
  claim every number: DriveNumber {
    result.has(number)
      == (facts.needs_attention(db, number, month, today) and db.drives.row(number)?.mark is none)
  }

  prove every day: Date { (day <= month.last_day()) == (day.year_month() <= month) }
  last = min(month.last_day(), today)
  db.drives.all_by(it => it.unmarked).through(last.day_number()).keys()
}

// Those that are marked, on a day before the first fee.
fn without_fee(db: State, month: YearMonth) -> List<DriveNumber> {
  claim every number: DriveNumber {
    result.has(number)
      == (db.drives.row(number) is some(saved)
        and saved.mark is not none
        and saved.need.day.year_month() <= month
        and facts.fee_on(db, saved.need.day) is none)
  }

  prove every day: Date { (day <= month.last_day()) == (day.year_month() <= month) }
  first_fee = db.fees.all().keys().min()
  prove every day: Date {
    (facts.fee_on(db, day) is none) == (first_fee is not some(start) or day < start)
  }

  if first_fee is some(start) and start <= month.last_day() {
    return db.drives.all_by(it => it.marked).before(start.day_number()).keys()
  }

  db.drives.all_by(it => it.marked).through(month.last_day().day_number()).keys()
}

// If it's marked, what it lacks is a fee.
pub data Item { key number: DriveNumber, need: Need, guide: Badge, party: Text, is_marked: Bool }

pub Item is fields.Fields

// This is in pages, since every drive from before there were marks starts out here. With no month,
// it gives the present one's.
export query list(
  _: User,
  db: State,
  now: Now,
  chosen: YearMonth?,
  query: Query,
) -> ServerPage<Item> {
  today = calendar.day_at(now)
  month = chosen else today.year_month()
  page = query.page_of(
    if db.is_settled(month) { List<DriveNumber>() } else { numbers(db, month, today) }
  )
  ServerPage {
    rows: page.rows.map(number => item(db, number)),
    total: page.total,
    query: page.query,
  }
}

fn item(db: State, number: DriveNumber) -> Item {
  saved = db.drives.get(number) else panic("a drive is never erased")
  Item {
    number,
    need: saved.need,
    guide: badge(db, saved.guide),
    party: saved.party,
    is_marked: saved.mark is not none,
  }
}
