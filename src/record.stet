// One guide's record: their drives, and the drives that went ahead of them.
import server/backend { Now, User }
import ../share/calendar
import ./drive { Reason }
import ./drives { ListedDrive, listed }
import ./state { GuideNumber, State }

const page_size = 8

// A guide's drives from today on, soonest first. One that's off is listed too, so that they don't
// walk to the gate for it.
export query coming(_: User, db: State, now: Now, number: GuideNumber) -> List<ListedDrive> {
  rows = db.drives.all_by(it => it.day).from(calendar.day_at(now)).to_list()
  own = rows.filter(row => row.1.guide == number).map(row => listed(db, row.0, row.1))
  own.sorted_by(shown => (shown.need.day, Int(shown.need.shift)))
}

pub data Overtaking { drive: ListedDrive, reason: Reason }

// `next` is what to pass as `before` for the following page, if there is one.
pub data Overtakings { items: List<Overtaking>, next: Text? }

// The drives that went to someone who was behind this guide, newest first.
export query went_ahead(_: User, db: State, number: GuideNumber, before: Text?) -> Overtakings {
  page = db.drives.all().reversed().page<Overtaking>(before else "", page_size, (key, saved) => {
    pass = try saved.passed.first_where(it => it.guide == number)
    Overtaking { drive: listed(db, key, saved), reason: pass.reason }
  })

  Overtakings { items: page.items, next: page.next }
}
