// Lemmas for `give_out`.
part of booking

proof fn passes_stay_true(before: State, after: State, number: DriveNumber) {
  require after.drives.differs_only_at(before.drives, number), before.drives.row(number) is none
  require identical(after.away, before.away)
  require after.drives.row(number) is some(saved)
    and uses_next_turn(before, after, saved)
    and others_keep_their_places(before, after, saved)
    and facts.explains_all_ahead(before, saved.passed, saved.need, saved.round, saved.guide)
    and facts.lists_only_those_ahead(before, saved.passed, saved.round, saved.guide)
  claim after.drives.row(number) is some(saved)
    and facts.explains_all_ahead(after, saved.passed, saved.need, saved.round, saved.guide)
  claim after.drives.row(number) is some(saved)
    and facts.lists_only_those_ahead(after, saved.passed, saved.round, saved.guide)
}

proof fn stays_valid(before: State, after: State, need: Need, number: DriveNumber) {
  require invariants.is_valid(before), gave_out(before, after, need, number)
  claim invariants.is_valid(after)
  claim after.drives.row(number) is some(given)
    and facts.only_those_due_miss(before, after, given.round, given.need.day)

  saved = after.drives.row(number) else return
  prove facts.is_open(before, saved.guide, saved.round)
  prove every guide: GuideNumber {
    if facts.is_open(before, guide, saved.round) {
      not facts.has_driven(before, guide, saved.round)
    }
  }

  prove every other: DriveNumber { invariants.drive_is_valid(after, other) }
}
