// These tests break each rule on purpose. The mutations never do, so nothing else would notice if a
// rule were weakened or removed.
import ./roles { Role }
import ./turns { Turns }

// Asha is No. 1, and Bhola is No. 2. Only he speaks English.
fn sample_state() -> State {
  var db = State {}
  turns = Turns.starting_in(1)
  db.guides.put(1, Guide { name: "Asha", languages: [], turns, account: "asha" })
  db.guides.put(2, Guide { name: "Bhola", languages: [:english], turns, account: "bhola" })
  db
}

fn edit_guide(edit db: State, number: Int, change: fn(edit Guide)) {
  expect db.guides.update(number, change)
}

fn is_allowed(user_id: Str, role: Role, make_edit: fn(edit State)) -> Bool {
  before = sample_state()
  var after = copy before, tx = saved_state.fake_tx(user_id, Moment.epoch(), role.rank())
  make_edit(edit after)
  saved_state.run_rules(before, after, edit tx)
  tx.broken_rule is none
}

test "only staff can set someone else's name" {
  expect is_allowed("asha", :member, db => db.names.put("asha", "Asha"))
  expect not is_allowed("bhola", :member, db => db.names.put("asha", "Asha"))
  expect is_allowed("clerk", :clerk, db => db.names.put("asha", "Asha"))
}

test "only staff can add a guide" {
  guide = Guide { name: "Asha", languages: [], turns: Turns.starting_in(1) }
  expect is_allowed("clerk", :clerk, db => db.guides.put(3, guide))
  expect not is_allowed("asha", :member, db => db.guides.put(3, guide))
}

test "a guide can change their own languages, and nothing else" {
  expect is_allowed("asha", :member, db => edit_guide(edit db, 1, it => it.languages.push(:urdu)))
  expect not is_allowed("asha", :member, db => edit_guide(edit db, 2, it => it.languages.clear()))
  expect not is_allowed("asha", :member, db => edit_guide(edit db, 1, it => { it.name = "Rani" }))
}
