import ../helpers/breaking {
  broken_rule, edit_drive, force_mark, force_unmark, stamp_of, with_a_marked_drive,
}
import ../helpers/gate { march }
import ../helpers/payroll { month }
import ../roles { Role }

fn in_may() -> Stamp {
  Stamp { user_id: "officer", at: month(5).first_day().start_of_day() }
}

fn broken_in_may(before: State, make_edit: fn(edit State), role: Role = :officer) -> Text? {
  broken_rule(before, "officer", role, make_edit, at: in_may().at)
}

fn closing(edit db: State, number: Int) { close_as(edit db, number, in_may(), db.allowance) }

fn close_as(edit db: State, number: Int, stamp: Stamp, allowance: state.Allowance) {
  db.closed.put(month(number), state.Closing { stamp, allowance })
}

fn ready_to_close() -> State {
  var db = with_a_marked_drive()
  db.fees.put(march(1), 600)
  db
}

fn with_march_closed() -> State {
  var db = ready_to_close()
  closing(edit db, 3)
  db
}

fn force_take_back(edit db: State, number: Int) {
  force_unmark(edit db)
  edit_drive(edit db, it => { it.taken_back_in = month(number) })
}

test "a month is closed by an officer, in its turn, once it has ended and nothing needs attention" {
  rule = "a month is closed in its turn, once it has ended and nothing needs attention"
  expect broken_in_may(ready_to_close(), db => closing(edit db, 3)) is none
  expect broken_in_may(ready_to_close(), db => closing(edit db, 3), role: :clerk)
    == "people change only what their role allows"
  expect broken_in_may(ready_to_close(), db => closing(edit db, each(2, 4))) == rule
  expect broken_in_may(ready_to_close(), db => close_as(edit db, 3, stamp_of("asha"), 0)) == rule
  expect broken_in_may(with_a_marked_drive(), db => closing(edit db, 3)) == rule

  var unmarked = ready_to_close(), closed = with_march_closed()
  force_unmark(edit unmarked)
  expect broken_in_may(unmarked, db => closing(edit db, 3)) == rule
  expect broken_in_may(closed, db => closing(edit db, 4)) is none
  closing(edit closed, 4)
  expect broken_in_may(closed, db => closing(edit db, 5)) == rule
}

test "a month is closed with the allowance that's in force" {
  var before = ready_to_close()
  before.allowance = 150
  expect broken_in_may(before, db => close_as(edit db, 3, in_may(), 150)) is none
  expect broken_in_may(before, db => close_as(edit db, 3, in_may(), each(0, 200)))
    == "a month is closed with the allowance that's in force"
}

test "a closed month's figures never change" {
  (rule, closed) = ("a closed month's figures never change", with_march_closed())
  expect broken_in_may(closed, db => db.fees.put(month(4).first_day(), 700)) is none
  expect broken_in_may(closed, db => db.fees.put(march(31), 700)) == rule
  expect broken_in_may(closed, db => db.fees.remove(march(1))) == rule
  expect broken_in_may(closed, db => db.closed.remove(month(3))) == rule
  expect broken_in_may(closed, db => close_as(edit db, 3, in_may(), 150)) == rule
  expect broken_rule(closed, "officer", :officer, db => force_unmark(edit db)) == rule

  // Once April has taken a drive's pay back, and been closed, that can't be undone.
  var corrected = with_march_closed()
  force_take_back(edit corrected, 4)
  expect broken_rule(corrected, "clerk", :officer, db => force_mark(edit db)) is none
  closing(edit corrected, 4)
  expect broken_rule(corrected, "clerk", :officer, db => force_mark(edit db)) == rule
}

test "only the earliest open month takes pay back, and only for a closed one" {
  (is_closed, number) = (each(false, true), each(4, 5))
  before = if is_closed { with_march_closed() } else { ready_to_close() }
  expect broken_rule(before, "officer", :officer, db => force_take_back(edit db, number))
    == if is_closed and number == 4 {
      none
    } else {
      "only the earliest open month takes pay back, and only for a closed one"
    }
}
