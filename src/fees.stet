// What a drive earns. Each fee is in force from its day until the next one starts.
import calls
import fields
import time { Date }
import server/backend { Staff, User }
import ../share/calendar { month_name }
import ./roles
import ./state { Fee, State }

// `until` is its last day, if another fee follows it.
pub data ListedFee { key start: Date, until: Date?, amount: Int }

pub ListedFee is fields.Fields

// The latest comes first.
export query list(_: User, db: State) -> List<ListedFee> {
  rows = db.fees.all().to_list()
  listed = List.filled_by(rows.size, i => ListedFee {
    start: rows[i].0,
    until: if rows.get(i + 1) is some((next, _)) { next.plus_days(-1) } else { none },
    amount: rows[i].1,
  })

  listed.reversed()
}

export mutation set(staff: Staff, edit db: State, start: Date, amount: Fee) {
  roles.check_officer(staff.role)
  if db.last_closed() is some(last) and start <= last.last_day() {
    fail calls.invalid(
      "{month_name(last)} is closed, so a fee has to start after it.",
      field: "start",
    )
  }

  db.fees.put(start, amount)
}
