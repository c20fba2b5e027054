import ../drive { Reason }
import ../helpers/breaking {
  after_a_miss, after_drives_on, before_the_round_goes_by, broken_rule, edit_guide, force_by_name,
  force_cancel, force_miss, passing_asha, sample_state,
}
import ../helpers/gate { march }

// Returns the rule that's broken by taking Asha's turn in round 2, when its drives are on these
// days. The last is given out in the same change, by name.
fn broken_by_missing(standing: [Int], canceled: [Int] = []) -> Text? {
  var before = after_drives_on(standing[..max(0, standing.size - 1)], canceled: canceled)
  number = before.guides.size() + 1
  before.guides.put(number, Guide { name: "Last", languages: [], turns: Turns.starting_in(2) })

  // These make a majority, so that the round goes by.
  for other in number + 1..=number + 4 {
    before.guides.put(other, Guide { name: "New", languages: [], turns: Turns.starting_in(3) })
  }

  broken_rule(before, "clerk", :clerk, db => {
    if standing.last() is some(day) { force_by_name(edit db, number, day) }
    force_miss(edit db)
  })
}

test "nobody misses a round while they're there for half of its drives" {
  rule = "nobody misses a round while they're there for half of its drives"
  expect broken_by_missing([8, 9, 9]) is none
  expect [broken_by_missing([]), broken_by_missing([8, 9]), broken_by_missing([8, 8, 9])].all(
    broken => broken == rule
  )
  expect broken_by_missing([9], canceled: [8]) is none
  expect broken_by_missing([8, 9], canceled: [9]) == rule

  var before = sample_state()
  edit_guide(edit before, 1, it => { it.has_left = true })
  expect rule
    == broken_rule(before, "clerk", :clerk, db => edit_guide(edit db, 1, it => it.turns.use(2)))
}

test "a drive that passed a guide over for being away counts once, even if its day is taken back" {
  // Asha is away on the 9th, and was passed over for the first of these drives.
  (days, reason) = (each([8, 8, 9], [9, 8, 8]), each(Reason.all))
  var db = after_drives_on(days)
  expect db.drives.update(1, it => { it.passed = passing_asha(reason) })
  expect was_there_for_half(db, 1, 2) == not (days[0] == 8 and reason is :away)
}

fn broken_as_the_round_goes_by(make_edit: fn(edit State), day: Int = 9) -> Text? {
  broken_rule(before_the_round_goes_by(), "clerk", :clerk, db => {
    force_by_name(edit db, 5, day)
    make_edit(edit db)
  })
}

test "the record of missed rounds has just the turns that were lost" {
  expect broken_as_the_round_goes_by(db => force_miss(edit db)) is none
  expect broken_as_the_round_goes_by(db => edit_guide(edit db, 1, it => it.turns.use(2)))
    == "a turn is lost only to a drive, or to a round on record as missed"
  expect broken_as_the_round_goes_by(db => db.missed.put((2, each(1, 3, 99)), march(9)))
    == "a round is missed only by the rule"
}

test "a round is missed only at one of its drives, once it has gone by, by someone away that day" {
  rule = "a round is missed only by the rule"
  expect broken_as_the_round_goes_by(db => force_miss(edit db, day: 8), day: 8) == rule
  expect broken_as_the_round_goes_by(db => force_miss(edit db), day: 8) == rule

  var before = before_the_round_goes_by()
  match each("no drive", "not gone by", "no earlier turn") {
    "no drive" => force_by_name(edit before, 6, 9)
    "not gone by" =>
      before.guides.put(7, Guide { name: "Other", languages: [], turns: Turns.starting_in(2) })
    else => edit_guide(edit before, 1, it => {
      it.turns = Turns.starting_in(2)
      it.has_left = true
    })
  }

  expect rule == broken_rule(before, "clerk", :clerk, db => {
    if db.drives.size() == 2 { force_by_name(edit db, 5, 9) }
    force_miss(edit db)
  })
}

test "nobody misses a round while they're off the line" {
  (was_off, is_off) = (each(false, true), each(false, true))
  var before = before_the_round_goes_by()
  edit_guide(edit before, 1, it => { it.has_left = was_off })
  var after = copy before
  edit_guide(edit after, 1, it => { it.has_left = is_off })
  force_miss(edit after)
  expect only_those_in_line_miss(before, after) == not (was_off or is_off)

  expect broken_rule(before, "clerk", :clerk, db => {
    force_by_name(edit db, 5, 9)
    force_miss(edit db)
  }) == if was_off { "nobody misses a round while they're off the line" } else { none }
}

fn force_return(edit db: State) {
  edit_guide(edit db, 1, it => it.turns.give_back(2))
  db.missed.remove((2, 1))
}

test "a missed round comes back only when a cancellation tips it back" {
  rule = "a missed round comes back only when a cancellation tips it back"
  for (drivers, expected) in [(3, none), (4, some(Text(rule)))] {
    expect expected == broken_rule(after_a_miss(drivers), "clerk", :clerk, db => {
      force_cancel(edit db)
      force_return(edit db)
    })
  }

  expect broken_rule(after_a_miss(2), "clerk", :clerk, db => force_return(edit db)) == rule
  expect rule == broken_rule(after_a_miss(3), "clerk", :clerk, db => {
    force_cancel(edit db, kind: :handed_on)
    force_return(edit db)
  })

  expect rule == broken_rule(after_a_miss(3), "clerk", :clerk, db => {
    force_cancel(edit db)
    db.missed.remove((2, 1))
  })

  expect broken_rule(after_a_miss(3), "clerk", :clerk, db => db.missed.put((2, 1), march(8)))
    == "a round is missed only by the rule"
}
