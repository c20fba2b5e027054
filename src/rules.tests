// These tests break each rule on purpose. The mutations never do, so nothing else would notice if a
// rule were weakened or removed.
import ./roles { Role }
import ./state { Guide }
import ./turns { Turns }

fn is_allowed(user_id: Str, role: Role, make_edit: fn(edit State)) -> Bool {
  before = State {}
  var after = copy before, tx = saved_state.fake_tx(user_id, Moment.epoch(), role.rank())
  make_edit(edit after)
  saved_state.run_rules(before, after, edit tx)
  tx.broken_rule is none
}

test "only staff can set someone else's name" {
  expect is_allowed("asha", :member, db => db.names.put("asha", "Asha"))
  expect not is_allowed("bhola", :member, db => db.names.put("asha", "Asha"))
  expect is_allowed("clerk", :clerk, db => db.names.put("asha", "Asha"))
}

test "only staff can add a guide" {
  guide = Guide { name: "Asha", languages: [], turns: Turns.starting_in(1) }
  expect is_allowed("clerk", :clerk, db => db.guides.put(1, guide))
  expect not is_allowed("asha", :member, db => db.guides.put(1, guide))
}
