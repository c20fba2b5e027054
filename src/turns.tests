test "a turn that's given back comes next, and one that was taken early stays used" {
  var turns = Turns.starting_in(1)
  turns.use(1)
  turns.use(2)
  expect turns.next() == 3
  turns.give_back(1)
  expect turns.next() == 1
  turns.use(1)
  expect turns.next() == 3
}

test "losing a later turn leaves the next one alone" {
  var turns = Turns.starting_in(4)
  turns.use(6)
  expect turns.next() == 4
  expect [3, 4, 5, 6, 7].filter(round => turns.is_open(round)) == [4, 5, 7]
}

test "skipping ahead doesn't forget a turn that was taken early" {
  var turns = Turns.starting_in(1)
  turns.use(3)
  turns.keep_only(Turns.starting_in(3))
  expect turns.next() == 4
}
