import ../access
import ../drive { Reason }
import ../helpers/breaking {
  broken_after_a_drive, broken_by_clerk, broken_rule, edit_drive, force_cancel, force_drive,
  force_mark, force_unmark, passing_asha, sample_state, with_a_marked_drive,
}
import ../helpers/gate { march, morning }
import ../roles { Role }

test "no guide has two drives at the same time" {
  expect broken_after_a_drive(db => force_drive(edit db, 1, 2, morning(2)))
    == "no guide has two drives at the same time"
}

test "a drive goes to a guide who can take it" {
  need = each(
    Need { ..morning(2), language: :english },
    Need { ..morning(2), asked_for: 2 },
    morning(1),
    morning(9),
  )
  expect broken_by_clerk(db => force_drive(edit db, 1, 1, need))
    == "a drive goes to a guide who can take it"
}

test "a guide who hands on a drive gets no other in that shift" {
  var before = sample_state()
  force_drive(edit before, 1, 1, morning(2))
  force_cancel(edit before, kind: :handed_on)
  expect broken_rule(before, "clerk", :clerk, db => force_drive(edit db, 1, 1, morning(3))) is none
  expect broken_rule(before, "clerk", :clerk, db => force_drive(edit db, 1, 1, morning(2)))
    == "a drive goes to a guide who can take it"
}

test "nobody is passed over without a true reason on record" {
  expect broken_by_clerk(db => force_drive(edit db, 2, 1, morning(9), passed: passing_asha(:away)))
    is none
  for passed in Reason.all.map(passing_asha) + [List<Pass>()] {
    expect broken_by_clerk(db => force_drive(edit db, 2, 1, morning(2), passed: passed))
      == "nobody is passed over without a true reason on record"
  }
}

// Returns the rule that's broken if Champa is asked for by name, and these guides are listed as
// passed over. Asha and Bhola are ahead of her, Dinesh is behind her, and No. 0 has left.
fn broken_by_listing(numbers: [Int]) -> Text? {
  var before = sample_state()
  guide = Guide { name: "Other", languages: [], turns: Turns.starting_in(1) }
  for number in [3, 4] { before.guides.put(number, copy guide) }
  before.guides.put(0, Guide { ..guide, has_left: true })
  passed = numbers.map(number => Pass { guide: number, reason: :by_name })
  need = Need { ..morning(2), asked_for: 3 }
  broken_rule(before, "clerk", :clerk, db => force_drive(edit db, 3, 1, need, passed: copy passed))
}

test "a drive lists only those who were ahead, and each once" {
  expect broken_by_listing([1, 2]) is none
  wrong: List<List<Int>> = [
    [1, 2, 4],
    [1, 2, 3],
    [0, 1, 2],
    [1, 2, 9],
    [1, 1, 2],
    [1, 2, 1],
    [2, 1],
  ]
  for numbers in wrong {
    expect broken_by_listing(numbers) == "a drive lists only those who were ahead, and each once"
  }

  expect broken_by_listing([2]) == "nobody is passed over without a true reason on record"
}

test "a drive is never erased or rewritten" {
  rule = "a drive is never erased or rewritten"
  expect broken_after_a_drive(db => db.drives.remove(1)) == rule
  expect broken_after_a_drive(db => {
    _ = db.drives.update(1, it => { it.party = "Rao" })
  }) == rule
}

test "every mark and removal stays on record, in the name of whoever made it" {
  (rule, marked) = ("a drive is never erased or rewritten", with_a_marked_drive())
  expect broken_after_a_drive(db => force_mark(edit db, user_id: "asha")) == rule
  expect rule == broken_by_clerk(db => {
    force_drive(edit db, 1, 1, morning(2))
    force_mark(edit db)
  })

  expect rule == broken_rule(marked, "officer", :officer, db => match each(1, 2, 3) {
    1 => force_unmark(edit db, user_id: "clerk")
    2 => force_mark(edit db, user_id: "officer")
    else => edit_drive(edit db, it => { it.mark = none })
  })
}

test "a drive is marked on its day, or later by an officer" {
  (day, role) = (each(1, 2, 3), each(Role.all))
  var before = sample_state()
  force_drive(edit before, 1, 1, morning(day))
  expect (broken_rule(before, "clerk", role, db => force_mark(edit db)) is none)
    == ((day == 2 and role is :clerk) or (day <= 2 and role is :officer))
}

test "days away that have passed don't change" {
  rule = "days away that have passed don't change"
  absence = access.private_to(1, state.Absence { note: "", recorded_by: "clerk" })
  expect broken_by_clerk(db => db.away.put((1, march(2)), copy absence)) is none
  expect broken_by_clerk(db => db.away.put((1, march(1)), copy absence)) == rule

  var before = sample_state()
  before.away.put((1, march(1)), absence)
  expect broken_rule(before, "officer", :officer, db => db.away.remove((1, march(1)))) == rule
}
