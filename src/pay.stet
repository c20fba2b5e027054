// Each month's pay sheet. It's worked out from the drives and the fees whenever it's asked for.
import fields
import time { YearMonth }
import server/backend { Now, User }
import ../share/calendar
import ./access
import ./drive { Drive, DriveNumber, Need }
import ./drives { Signature, signature }
import ./guides { Badge, badge }
import ./state { GuideNumber, State }

// One drive on a guide's sheet. `amount` is 0 if it has no fee, and below that for a correction.
pub data Line { key number: DriveNumber, need: Need, party: Text, amount: Int, is_correction: Bool }

pub Line is fields.Fields

pub data Figures { drives: Int, earnings: Int, corrections: Int, total: Int }
pub data Row { guide: Badge, figures: Figures }

pub Row is fields.Fields

pub data Sheet { month: YearMonth, rows: List<Row>, total: Int, closed: Signature? }

// With no month, this gives the present one's.
export query sheet(_: User, db: State, now: Now, chosen: YearMonth?) -> Sheet {
  sheet_for(db, chosen else calendar.day_at(now).year_month())
}

pub fn sheet_for(db: State, month: YearMonth) -> Sheet {
  var rows = List<Row>()
  for guide in db.guides.all().keys() {
    own = lines(db, month, guide)
    if not own.is_empty() {
      rows.push(Row { guide: badge(db, guide), figures: add_up(own) })
    }
  }

  closed = db.closed.get(month).map(stamp => signature(db, stamp))
  Sheet { month, total: rows.sum(row => row.figures.total), rows, closed }
}

pub data Statement { guide: Badge, lines: List<Line>, total: Int }

// The drives behind one row of a sheet, in the order that they were driven.
export query statement(_: User, db: State, month: YearMonth, guide: GuideNumber) -> Statement {
  name = access.guide(db, guide).name
  own = lines(db, month, guide)
  Statement {
    guide: Badge { number: guide, name },
    lines: own.sorted_by(line => (line.need.day, Int(line.need.shift))),
    total: add_up(own).total,
  }
}

fn lines(db: State, month: YearMonth, guide: GuideNumber) -> List<Line> {
  rows = db.drives.all_with_key(it => it.pay, (month, guide)).to_list()
  rows.map(((number, saved)) => line(db, month, number, saved))
}

// A closed month's fees never change, so a correction takes back just what was paid.
fn line(db: State, month: YearMonth, number: DriveNumber, saved: Drive) -> Line {
  fee: Int = db.fee_on(saved.need.day) else 0
  is_correction = saved.taken_back_in == month
  Line {
    number,
    need: saved.need,
    party: saved.party,
    amount: if is_correction { -fee } else { fee },
    is_correction,
  }
}

fn add_up(own: [Line]) -> Figures {
  earnings = own.sum(line => if line.is_correction { 0 } else { line.amount })
  corrections = own.sum(line => if line.is_correction { line.amount } else { 0 })
  Figures {
    drives: own.count(line => not line.is_correction),
    earnings,
    corrections,
    total: earnings + corrections,
  }
}
