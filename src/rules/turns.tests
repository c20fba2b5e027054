import ../helpers/breaking {
  after_a_miss, broken_after_a_drive, broken_by_clerk, broken_rule, edit_guide, force_cancel,
  force_drive, passing_asha, sample_state,
}
import ../helpers/gate { morning }

test "a drive uses up its guide's next turn" {
  rule = "a drive uses up its guide's next turn"
  by_name = Need { ..morning(2), asked_for: 2 }
  expect broken_by_clerk(db => force_drive(edit db, 2, 5, by_name, passed: passing_asha(:by_name)))
    == rule
  expect rule == broken_by_clerk(db => {
    force_drive(edit db, 1, 1, morning(2))
    edit_guide(edit db, 1, it => it.turns.give_back(1))
  })
}

test "a guide moves back only by getting a drive" {
  rule = "a guide moves back only by getting a drive"
  expect broken_by_clerk(db => edit_guide(edit db, 1, it => it.turns.use(1))) == rule
  expect broken_by_clerk(db => db.guides.remove(1)) == rule
}

test "a canceled drive gives its turn back, and says who canceled it" {
  expect broken_after_a_drive(db => force_cancel(edit db)) is none
  expect broken_after_a_drive(db => force_cancel(edit db, user_id: "bhola"))
    == "a drive is never erased or rewritten"
  expect "a canceled drive gives its turn back" == broken_after_a_drive(db => {
    force_cancel(edit db)
    edit_guide(edit db, 1, it => it.turns.use(1))
  })
}

test "a turn that was driven, missed or before a guide's time doesn't come open by itself" {
  (guide, round) = each((3, 2), (1, 2), (3, 1))
  expect "a turn comes back only when its drive ends or its miss is struck out" == broken_rule(
    after_a_miss(3),
    "clerk",
    :officer,
    db => edit_guide(edit db, guide, it => it.turns.give_back(round)),
  )
}

// Three of the five in the line have had round 2, so it has gone by, as has round 1. Bhola is off
// the line. He holds every turn but the one in round 4.
fn with_bhola_off_the_line() -> State {
  var db = after_a_miss(2)
  edit_guide(edit db, 2, it => {
    it.has_left = true
    it.turns.use(4)
  })

  db
}

test "a newcomer gets the next number, and a turn in just the rounds that haven't gone by" {
  rule = "a guide joins with just the rounds that haven't gone by"
  cases: List<(Int, Turns, Text?)> = [
    (7, Turns { fresh: 3 }, none),
    (7, Turns { fresh: 2 }, rule),
    (7, Turns { fresh: 4 }, rule),
    (7, Turns { fresh: 3, held: [1] }, rule),
    (7, Turns { fresh: 5, held: [3] }, rule),
    (0, Turns { fresh: 3 }, rule),
    (8, Turns { fresh: 3 }, rule),
  ]

  for (number, turns, expected) in cases {
    guide = Guide { name: "Gita", languages: [], turns }
    expect broken_rule(
      with_bhola_off_the_line(),
      "clerk",
      :clerk,
      db => db.guides.put(number, copy guide),
    ) == expected
  }
}

// Returns the rule that's broken by putting Bhola back with these turns.
fn broken_by_putting_back(turns: Turns) -> Text? {
  broken_rule(with_bhola_off_the_line(), "officer", :officer, db => edit_guide(edit db, 2, it => {
    it.has_left = false
    it.turns = turns
  }))
}

test "a guide who is put back loses just the turns that have gone by, and gains none" {
  expect broken_by_putting_back(Turns { fresh: 5, held: [3] }) is none
  for turns in [
    Turns { fresh: 5, held: [2, 3] },
    Turns { fresh: 5 },
    Turns { fresh: 6, held: [3] },
  ] {
    expect broken_by_putting_back(turns)
      == "a guide joins with just the rounds that haven't gone by"
  }

  expect broken_by_putting_back(Turns { fresh: 3 })
    == "a turn comes back only when its drive ends or its miss is struck out"
}

test "joining doesn't cost a guide a round just because a later one has gone by" {
  // Asha and Champa hold every turn but the one in round 2. Bhola is off the line.
  var before = sample_state()
  fair = Turns { fresh: 3, held: [1] }
  edit_guide(edit before, 1, it => { it.turns = fair })
  edit_guide(edit before, 2, it => { it.has_left = true })
  before.guides.put(3, Guide { name: "Champa", languages: [], turns: fair })

  (number, turns) = (each(2, 4), each(fair, Turns { fresh: 3 }, Turns { fresh: 1 }))
  joined = Guide { name: "Bhola", languages: [], turns }
  expect broken_rule(before, "officer", :officer, db => db.guides.put(number, copy joined))
    == if turns == fair { none } else { "a guide joins with just the rounds that haven't gone by" }
}
