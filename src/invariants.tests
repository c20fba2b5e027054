import ./access
import ./drive { EndingKind }
import ./helpers/breaking {
  after_a_miss, broken_after_a_drive, broken_by_clerk, broken_rule, edit_guide, force_cancel,
  force_drive, force_mark, sample_state, with_a_marked_drive,
}
import ./helpers/gate { march, morning }

test "a release doesn't start on rows that disagree" {
  var db = after_a_miss(3)
  expect all_rows_are_valid(db)
  match each(0..5) {
    0 => edit_guide(edit db, 1, it => it.turns.give_back(2))
    1 => edit_guide(edit db, 3, it => it.turns.give_back(2))
    2 => db.missed.put((2, 3), march(9))
    3 => force_drive(edit db, 3, 2, morning(10))
    else => force_drive(edit db, 1, 1, morning(9))
  }

  expect not all_rows_are_valid(db)
}

test "nobody is away on the day of their drive" {
  absence = access.private_to(1, state.Absence { note: "", recorded_by: "clerk" })
  expect broken_after_a_drive(db => db.away.put((1, march(2)), absence))
    == "nobody is away on the day of their drive"
}

test "no drive is both marked as gone out and ended" {
  kind = each(EndingKind.all)
  expect broken_rule(
    with_a_marked_drive(),
    "clerk",
    :officer,
    db => force_cancel(edit db, kind: kind),
  ) == "no drive is both marked as gone out and ended"

  var ended = sample_state()
  force_drive(edit ended, 1, 1, morning(2))
  force_cancel(edit ended, kind: kind)
  expect broken_rule(ended, "clerk", :officer, db => force_mark(edit db)) is not none
}

test "why a guide is away belongs to that guide" {
  absence = access.private_to(1, state.Absence { note: "", recorded_by: "clerk" })
  expect broken_by_clerk(db => db.away.put((1, march(3)), copy absence)) is none
  expect broken_by_clerk(db => db.away.put((2, march(3)), copy absence))
    == "why a guide is away belongs to that guide"
}
