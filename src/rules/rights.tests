import ../helpers/breaking {
  broken_rule, edit_guide, force_cancel, force_drive, force_unmark, is_allowed, sample_state,
  with_a_marked_drive,
}
import ../helpers/gate { march, morning }
import ../roles { Role }

test "only staff can set someone else's name" {
  expect is_allowed("asha", :member, db => db.names.put("asha", "Asha"))
  expect not is_allowed("bhola", :member, db => db.names.put("asha", "Asha"))
  expect is_allowed("clerk", :clerk, db => db.names.put("asha", "Asha"))
}

test "only staff can add a guide" {
  guide = Guide { name: "Asha", languages: [], turns: Turns.starting_in(1) }
  expect is_allowed("clerk", :clerk, db => db.guides.put(3, guide))
  expect not is_allowed("asha", :member, db => db.guides.put(3, guide))
}

test "a guide can change their own languages, and nothing else" {
  expect is_allowed("asha", :member, db => edit_guide(edit db, 1, it => it.languages.push(:urdu)))
  expect not is_allowed("asha", :member, db => edit_guide(edit db, 2, it => it.languages.clear()))
  expect not is_allowed("asha", :member, db => edit_guide(edit db, 1, it => { it.name = "Rani" }))
}

test "a guide can change only their own days away" {
  expect is_allowed("asha", :member, db => db.away.remove((1, march(9))))
  expect not is_allowed("bhola", :member, db => db.away.remove((1, march(9))))
}

test "only staff can enter a drive" {
  expect is_allowed("clerk", :clerk, db => force_drive(edit db, 1, 1, morning(2)))
  expect not is_allowed("clerk", :member, db => force_drive(edit db, 1, 1, morning(2)))
}

test "only an officer takes a guide off the line, and they then get no drive" {
  expect is_allowed("clerk", :officer, db => edit_guide(edit db, 1, it => { it.has_left = true }))
  expect not is_allowed("clerk", :clerk, db => edit_guide(edit db, 1, it => { it.has_left = true }))

  var before = sample_state()
  edit_guide(edit before, 1, it => { it.has_left = true })
  expect broken_rule(before, "clerk", :clerk, db => force_drive(edit db, 1, 1, morning(2)))
    == "a drive goes to a guide who can take it"
}

test "only an officer changes a past drive" {
  var before = sample_state()
  force_drive(edit before, 1, 1, morning(1))
  expect broken_rule(before, "clerk", :officer, db => force_cancel(edit db)) is none
  expect broken_rule(before, "clerk", :clerk, db => force_cancel(edit db)) is not none
}

test "only an officer removes a mark" {
  role = each(Role.all)
  expect broken_rule(with_a_marked_drive(), "officer", role, db => force_unmark(edit db))
    == if role is :officer { none } else { "people change only what their role allows" }
}

test "only an officer sets a fee" {
  role = each(Role.all)
  expect is_allowed("asha", role, db => db.fees.put(march(1), 600)) == (role is :officer)
}

test "only an officer changes the allowance" {
  role = each(Role.all)
  expect is_allowed("asha", role, db => { db.allowance = 150 }) == (role is :officer)
}
