// The words that the claims use, each defined by the saved rows alone. None of this is ever run.
import time { Date }
import ./drive { Drive, DriveNumber, Need, Pass }
import ./state { GuideNumber, State }
import ./turns { Round }

pub spec fn is_away(db: State, guide: GuideNumber, day: Date) -> Bool {
  db.away.row((guide, day)) is not none
}

pub spec fn is_driving(db: State, guide: GuideNumber, need: Need) -> Bool {
  any number: DriveNumber { takes_shift(db, number, guide, need) }
}

pub spec fn takes_shift(db: State, number: DriveNumber, guide: GuideNumber, need: Need) -> Bool {
  db.drives.row(number) is some(saved) and saved.ending is none and is_in_shift(saved, guide, need)
}

// They've handed on a drive in that shift.
pub spec fn is_excused(db: State, guide: GuideNumber, need: Need) -> Bool {
  any number: DriveNumber {
    db.drives.row(number) is some(saved)
      and saved.ending?.kind == :handed_on
      and is_in_shift(saved, guide, need)
  }
}

spec fn is_in_shift(saved: Drive, guide: GuideNumber, need: Need) -> Bool {
  saved.guide == guide and saved.need.day == need.day and saved.need.shift == need.shift
}

// A drive that hasn't been canceled or handed on is using this turn.
pub spec fn has_driven(db: State, guide: GuideNumber, round: Round) -> Bool {
  any number: DriveNumber {
    db.drives.row(number) is some(saved)
      and saved.ending is none
      and saved.guide == guide
      and saved.round == round
  }
}

pub spec fn is_true(db: State, pass: Pass, need: Need) -> Bool {
  match pass.reason {
    :by_name => need.asked_for is some(wanted) and wanted != pass.guide
    :away => is_away(db, pass.guide, need.day)
    :driving => is_driving(db, pass.guide, need)
    :excused => is_excused(db, pass.guide, need)
    :language =>
      need.language is some(wanted) and db.guides.row(pass.guide)?.languages.has(wanted) != true
  }
}

// Whether a guide is in the line, and ahead of the turn that `other` has in `round`.
pub spec fn is_ahead(db: State, number: GuideNumber, round: Round, other: GuideNumber) -> Bool {
  db.guides.row(number) is some(guide)
    and not guide.has_left
    and (guide.turns.next(), number) < (round, other)
}

pub spec fn explains_all_ahead(
  db: State,
  passed: [Pass],
  need: Need,
  round: Round,
  guide: GuideNumber,
) -> Bool {
  every number: GuideNumber {
    if is_ahead(db, number, round, guide) {
      any pass in passed { pass.guide == number and is_true(db, pass, need) }
    }
  }
}

// Each guide in `passed` is ahead of that turn, and of the next guide in the list.
pub spec fn lists_only_those_ahead(
  db: State,
  passed: [Pass],
  round: Round,
  guide: GuideNumber,
) -> Bool {
  every i, pass in passed {
    is_ahead(db, pass.guide, round, guide)
      and (i == 0
        or (db.guides.row(pass.guide) is some(them)
          and is_ahead(db, passed[i - 1].guide, them.turns.next(), pass.guide)))
  }
}
