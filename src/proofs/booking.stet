// What `give_out` claims to do, and the lemmas for its proof.
part of booking

pub spec fn is_bookable(day: Date, today: Date) -> Bool {
  day >= today and time.days_between(today, day) <= 30
}

// All that the rules need to know of a drive that was given out, and saved under `number`.
pub spec fn gave_out(before: State, after: State, need: Need, number: DriveNumber) -> Bool {
  after.drives.differs_only_at(before.drives, number)
    and before.drives.row(number) is none
    and identical(after.away, before.away)
    and after.drives.row(number) is some(saved)
    and saved.need == need
    and saved.ending is none
    and facts.can_take(before, saved.guide, need)
    and not facts.is_away(before, saved.guide, need.day)
    and not facts.is_driving(before, saved.guide, need)
    and not facts.is_excused(before, saved.guide, need)
    and uses_next_turn(before, after, saved)
    and others_keep_their_places(before, after, saved)
    and takes_just_these_turns(before, after, saved.guide, saved.round, need.day)
    and facts.explains_all_ahead(after, saved.passed, saved.need, saved.round, saved.guide)
    and facts.lists_only_those_ahead(after, saved.passed, saved.round, saved.guide)
}

spec fn uses_next_turn(before: State, after: State, saved: Drive) -> Bool {
  before.guides.row(saved.guide)?.turns.next() == saved.round
    and after.guides.row(saved.guide) is some(now)
    and now.turns.next() > saved.round
    and facts.has_driven(after, saved.guide, saved.round)
}

spec fn others_keep_their_places(before: State, after: State, saved: Drive) -> Bool {
  every other: GuideNumber {
    other == saved.guide or match (before.guides.row(other), after.guides.row(other)) {
      (some(was), some(now)) => identical(now, Guide { ..was, turns: now.turns })
        and now.turns.next() == was.turns.next()
        and (facts.is_away(before, other, saved.need.day) or identical(was, now))
      (was, now) => was is none and now is none
    }
  }
}

// The driver loses their turn in `round`, and so does everyone who is due to miss it.
spec fn takes_just_these_turns(
  before: State,
  after: State,
  driver: GuideNumber,
  round: Round,
  day: Date,
) -> Bool {
  every number: GuideNumber {
    every other: Round {
      misses = other == round and facts.is_due_to_miss(before, after, number, round, day)
      drives = other == round and number == driver
      facts.is_open(after, number, other)
          == (facts.is_open(before, number, other) and not misses and not drives)
        and after.missed.row((other, number))
          == if misses { some(day) } else { before.missed.row((other, number)) }
    }
  }
}

proof fn passes_stay_true(before: State, after: State, number: DriveNumber) {
  require after.drives.differs_only_at(before.drives, number), before.drives.row(number) is none
  require identical(after.away, before.away)
  require after.drives.row(number) is some(saved)
    and uses_next_turn(before, after, saved)
    and others_keep_their_places(before, after, saved)
    and facts.explains_all_ahead(before, saved.passed, saved.need, saved.round, saved.guide)
    and facts.lists_only_those_ahead(before, saved.passed, saved.round, saved.guide)
  claim after.drives.row(number) is some(saved)
    and facts.explains_all_ahead(after, saved.passed, saved.need, saved.round, saved.guide)
  claim after.drives.row(number) is some(saved)
    and facts.lists_only_those_ahead(after, saved.passed, saved.round, saved.guide)
}

proof fn stays_valid(before: State, after: State, need: Need, number: DriveNumber) {
  require invariants.is_valid(before), gave_out(before, after, need, number)
  claim invariants.is_valid(after)
  claim after.drives.row(number) is some(given)
    and facts.only_those_due_miss(before, after, given.round, given.need.day)

  saved = after.drives.row(number) else return
  prove facts.is_open(before, saved.guide, saved.round)
  prove every guide: GuideNumber {
    if facts.is_open(before, guide, saved.round) {
      not facts.has_driven(before, guide, saved.round)
    }
  }

  prove every other: DriveNumber { invariants.drive_is_valid(after, other) }
}
