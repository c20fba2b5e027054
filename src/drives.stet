// Drives as every member sees them, with whom each one went past and why.
import time { Date }
import server/backend { Now, User }
import ../share/calendar { Shift }
import ./access
import ./account
import ./drive { Drive, DriveNumber, EndingKind, Need, Pass, Reason, Stamp }
import ./facts
import ./guides { Badge, badge }
import ./roles
import ./rotation
import ./state { State }

pub data PassedGuide { guide: Badge, reason: Reason }
pub data Signature { name: Text, at: Moment }

pub data ListedDrive {
  key number: DriveNumber,
  party: Text,
  need: Need,
  guide: Badge,
  round: Int,
  passed: List<PassedGuide>,
  entered: Signature,
  ending: (EndingKind, Signature)?,
  mark: Signature?,
  removed_marks: List<(Signature, Signature)>,  // Each mark, and then its removal.
}

pub fn listed(db: State, number: DriveNumber, saved: Drive) -> ListedDrive {
  ListedDrive {
    number,
    party: saved.party,
    need: saved.need,
    guide: badge(db, saved.guide),
    round: saved.round,
    passed: passed_guides(db, saved.passed),
    entered: signature(db, saved.entered),
    ending: saved.ending.map(ending => (ending.kind, signature(db, ending.stamp))),
    mark: saved.mark.map(stamp => signature(db, stamp)),
    removed_marks: saved.removed_marks.map(
      it => (signature(db, it.marked), signature(db, it.removed))
    ),
  }
}

pub fn passed_guides(db: State, passes: [Pass]) -> List<PassedGuide> {
  passes.map(pass => PassedGuide { guide: badge(db, pass.guide), reason: pass.reason })
}

pub fn signature(db: State, stamp: Stamp) -> Signature {
  Signature { name: account.name_of(db, stamp.user_id), at: stamp.at }
}

pub data ShiftSheet { key shift: Shift, drives: List<ListedDrive>, free_guides: Int }

pub data DaySheet {
  day: Date,
  today: Date,
  shifts: List<ShiftSheet>,
  may_book: Bool,
  may_cancel: Bool,
  may_mark: Bool,
  may_remove_marks: Bool,
}

// With no day, this gives today's.
export query sheet(user: User, db: State, now: Now, chosen: Date?) -> DaySheet {
  today = calendar.day_at(now)
  day = chosen else today
  DaySheet {
    day,
    today,
    shifts: [shift_sheet(db, day, :morning), shift_sheet(db, day, :afternoon)],
    may_book: access.may_book(user.role, day, today),
    may_cancel: access.may_cancel(user.role, day, today),
    may_mark: access.may_mark(user.role, day, today),
    may_remove_marks: roles.is_officer(user.role),
  }
}

fn shift_sheet(db: State, day: Date, shift: Shift) -> ShiftSheet {
  rows =
    db.drives.all_with_key(it => it.day, day).to_list().filter(row => row.1.need.shift == shift)
  ShiftSheet {
    shift,
    drives: rows.map(((number, saved)) => listed(db, number, saved)),
    free_guides: free_guides(db, day, shift),
  }
}

fn free_guides(db: State, day: Date, shift: Shift) -> Int {
  claim result == facts.numbers(db).count(number => facts.is_free(db, number, Need { day, shift }))

  db.guides.all()
    .to_list()
    .count(row => not row.1.has_left and rotation.obstacle(db, row.0, Need { day, shift }) is none)
}
