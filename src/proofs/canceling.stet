// Canceling a drive or handing it on is two steps, and the rules compare only the start with the
// end.
part of canceling

// Drive `number` has ended, and its guide has that turn again.
spec fn was_ended(before: State, after: State, number: DriveNumber, kind: EndingKind) -> Bool {
  opaque
  after.drives.differs_only_at(before.drives, number)
    and before.drives.row(number) is some(saved)
    and saved.ending is none
    and after.drives.row(number) is some(now)
    and identical(Drive { ..now, ending: none }, saved)
    and now.ending?.kind == kind
    and identical(after.away, before.away)
    and identical(after.missed, before.missed)
    and facts.only_turns_differ(before, after)
    and (every other: GuideNumber {
      other == saved.guide or identical(after.guides.row(other), before.guides.row(other))
    })
    and every round: Round {
      facts.is_open(after, saved.guide, round)
        == (facts.is_open(before, saved.guide, round)
          or (round == saved.round and before.guides.row(saved.guide) is not none))
    }
}

// No turn is lost, and one comes back only from a drive or a miss in `round`, which is then gone.
spec fn only_gives_back(before: State, after: State, round: Round) -> Bool {
  facts.only_turns_differ(before, after)
    and facts.cancels_drive(before, after, round)
    and (every guide: GuideNumber {
      every other: Round {
        facts.is_open(after, guide, other) == facts.is_open(before, guide, other)
          or (facts.is_open(after, guide, other)
            and (facts.has_driven(before, guide, other)
              or before.missed.row((other, guide)) is not none)
            and not facts.has_driven(after, guide, other)
            and after.missed.row((other, guide)) is none)
      }
    })
    and every key: (Round, GuideNumber) {
      after.missed.row(key) == before.missed.row(key)
        or (key.0 == round
          and after.missed.row(key) is none
          and facts.is_open(after, key.1, round)
          and before.missed.row(key) is some(day)
          and not (facts.has_drives_in(after, round) and facts.has_gone_by_on(after, round, day)))
    }
}

proof fn canceling_keeps_the_rules(
  before: State,
  ended: State,
  after: State,
  number: DriveNumber,
  saved: Drive,
) {
  require invariants.is_valid(before), identical(before.drives.row(number), some(saved))
  require was_ended(before, ended, number, :canceled), invariants.is_valid(ended)
  require rounds.only_missed_turns_return(ended, after, saved.round)
  require identical(after.drives, ended.drives), identical(after.away, ended.away)
  claim invariants.is_valid(after)
  claim only_gives_back(before, after, saved.round)

  prove facts.takes_turn(before, number, saved.guide, saved.round)
  prove every other: DriveNumber { invariants.drive_is_valid(after, other) }
}

proof fn handing_on_keeps_the_rules(
  before: State,
  ended: State,
  after: State,
  number: DriveNumber,
  saved: Drive,
  taken: DriveNumber,
) {
  require invariants.is_valid(before), identical(before.drives.row(number), some(saved))
  require was_ended(before, ended, number, :handed_on)
  require booking.gave_out(ended, after, Need { ..saved.need, asked_for: none }, taken)
  require invariants.is_valid(after)
  claim facts.is_open(after, saved.guide, saved.round)
  claim facts.places_are_kept(before, after)
  claim facts.only_ended_drives_give_turns(before, after)
  claim facts.only_drivers_and_absentees_lose(before, after)
  claim facts.all_who_are_due_miss(before, after)
  claim after.drives.row(taken) is some(given)
    and facts.only_those_due_miss(before, after, given.round, given.need.day)

  given = after.drives.row(taken) else return

  // The first guide doesn't take the drive again, and isn't away, so can't miss its round.
  prove facts.is_excused(ended, saved.guide, given.need)
  prove given.guide != saved.guide
  prove not facts.is_away(before, saved.guide, saved.need.day)
  prove identical(after.guides.row(saved.guide), ended.guides.row(saved.guide))
  prove every other: GuideNumber {
    facts.is_due_to_miss(ended, after, other, given.round, given.need.day)
      == facts.is_due_to_miss(before, after, other, given.round, given.need.day)
  }

  prove facts.takes_turn(before, number, saved.guide, saved.round)
}
