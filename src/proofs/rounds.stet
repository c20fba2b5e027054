// What `take_missed_turns` and `return_missed_turns` claim to do.
part of rounds

spec fn are_marked_missed(before: State, after: State, round: Round, day: Date) -> Bool {
  (every number: GuideNumber {
    if facts.is_due_to_miss(before, before, number, round, day) {
      is_marked_missed(after, number, round, day)
    } else {
      is_left_alone(before, after, number, round)
    }
  })
    and (every key: (Round, GuideNumber) {
      key.0 == round or after.missed.row(key) == before.missed.row(key)
    })
}

spec fn is_marked_missed(db: State, number: GuideNumber, round: Round, day: Date) -> Bool {
  db.guides.row(number)?.turns.is_open(round) == false and db.missed.row((round, number)) == day
}

spec fn is_left_alone(before: State, after: State, number: GuideNumber, round: Round) -> Bool {
  identical(after.guides.row(number), before.guides.row(number))
    and after.missed.row((round, number)) == before.missed.row((round, number))
}

spec fn only_absent_guides_lose(before: State, after: State, round: Round, day: Date) -> Bool {
  every number: GuideNumber {
    match (before.guides.row(number), after.guides.row(number)) {
      (some(was), some(now)) =>
        identical(was, now) or (before.away.has((number, day)) and has_missed(was, now, round))
      (was, now) => was is none and now is none
    }
  }
}

spec fn has_missed(was: Guide, now: Guide, round: Round) -> Bool {
  identical(now, Guide { ..was, turns: now.turns })
    and was.turns.next() < round
    and every other: Round {
      now.turns.is_open(other) == (was.turns.is_open(other) and other != round)
    }
}

// A turn comes back only if it was missed in `round`, which now has no drives or hasn't gone by on
// its day.
pub spec fn only_missed_turns_return(before: State, after: State, round: Round) -> Bool {
  facts.only_turns_differ(before, after) and every number: GuideNumber {
    every other: Round {
      turn_is_back_if(false, before, after, number, other)
        or (other == round
          and turn_is_back_if(true, before, after, number, round)
          and before.missed.row((round, number)) is some(day)
          and not (facts.has_drives_in(after, round) and facts.has_gone_by_on(after, round, day)))
    }
  }
}

spec fn are_given_back(before: State, after: State, round: Round) -> Bool {
  facts.only_turns_differ(before, after) and every number: GuideNumber {
    every other: Round {
      turn_is_back_if(
        other == round and is_due_back(before, number, round),
        before,
        after,
        number,
        other,
      )
    }
  }
}

spec fn is_due_back(db: State, number: GuideNumber, round: Round) -> Bool {
  db.missed.row((round, number)) is some(day)
    and not (facts.has_drives_in(db, round) and facts.has_still_gone_by(db, round, day))
}

spec fn turn_is_back_if(
  is_back: Bool,
  before: State,
  after: State,
  number: GuideNumber,
  round: Round,
) -> Bool {
  if is_back {
    after.missed.row((round, number)) is none
      and facts.is_open(after, number, round) == (before.guides.row(number) is not none)
  } else {
    after.missed.row((round, number)) == before.missed.row((round, number))
      and facts.is_open(after, number, round) == facts.is_open(before, number, round)
  }
}
