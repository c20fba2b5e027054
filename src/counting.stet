// Lemmas that say when a change leaves the count of a round alone.
import time { Date }
import ./facts { is_open, is_there, numbers }
import ./state { GuideNumber, State }
import ./turns { Round }

pub proof fn same_numbers(before: State, after: State) {
  require every number: GuideNumber {
    (before.guides.row(number) is none) == (after.guides.row(number) is none)
  }

  claim identical(numbers(before), numbers(after))

  same_members_sorted(numbers(before), numbers(after), (a, b) => a < b)
}

// A round can't go by unless someone who is there loses their turn in it.
pub proof fn goes_by_only_as_turns_go(before: State, after: State, round: Round, day: Date) {
  require facts.only_turns_differ(before, after), identical(before.away, after.away)
  require every number: GuideNumber {
    if is_there(before, number, day) and is_open(before, number, round) {
      is_open(after, number, round)
    }
  }

  claim if facts.has_gone_by_on(after, round, day) { facts.has_gone_by_on(before, round, day) }

  same_numbers(before, after)
  prove numbers(before).count(number => is_there(before, number, day))
    == numbers(before).count(number => is_there(after, number, day))
}

// If a round hasn't gone by without those who missed it on `day`, it hasn't once they have their
// turns again.
pub proof fn returned_turns_tip_it_back(before: State, after: State, round: Round, day: Date) {
  require facts.only_turns_differ(before, after), identical(before.away, after.away)
  require every number: GuideNumber {
    if is_there(before, number, day)
        and (is_open(before, number, round) or before.missed.row((round, number)) == day) {
      is_open(after, number, round)
    }
  }

  claim if facts.has_gone_by_on(after, round, day) { facts.has_still_gone_by(before, round, day) }

  same_numbers(before, after)
  prove numbers(before).count(number => facts.is_counted_again(before, number, round, day))
    <= numbers(before).count(number => is_there(after, number, day))
}

pub proof fn turns_dont_move_drives(before: State, after: State, guide: GuideNumber, round: Round) {
  require facts.only_turns_differ(before, after),
    identical(before.away, after.away),
    identical(before.drives, after.drives)
  claim facts.is_away_for_most(before, guide, round) == facts.is_away_for_most(after, guide, round)

  same_numbers(before, after)
}
