// What the staff's exports do with their arguments, which `State.rules` can't see. Nothing calls
// this code. If these claims were on the exports, the rules' proofs couldn't look inside them.
import calls { Edit }
import time { Date }
import server/backend { Staff, Tx }
import ../share/calendar
import ./allowance
import ./booking
import ./canceling
import ./drive { DriveNumber, Need, Party }
import ./facts
import ./fees
import ./guides { Badge }
import ./leaving
import ./marks
import ./people
import ./roles { Role }
import ./rotation
import ./state { Allowance, Fee, GuideNumber, State }

pub fn enter(staff: Staff, edit db: State, edit tx: Tx, need: Need, party: Party) -> Badge {
  claim succeeds
    == (booking.is_bookable(need.day, calendar.day_at(tx.now))
      and any guide: GuideNumber { facts.can_take(old db, guide, need) })
  claim if succeeds { adds_drive(old db, db, need, party, result.number) }

  booking.enter(staff, edit db, edit tx, need, party)
}

// The visitors still get their drive, in the same shift and language, from someone else.
pub fn hand_on(staff: Staff, edit db: State, edit tx: Tx, number: DriveNumber) -> Badge {
  claim if succeeds {
    (old db).drives.row(number) is some(was)
      and db.drives.row(number)?.ending?.kind == :handed_on
      and adds_drive(old db, db, Need { ..was.need, asked_for: none }, was.party, result.number)
      and result.number != was.guide
  }

  canceling.hand_on(staff, edit db, edit tx, number)
}

// No visitors are left with a guide who isn't coming.
pub fn take_off(staff: Staff, edit db: State, edit tx: Tx, number: GuideNumber) {
  claim if succeeds {
    not facts.is_in_line(db, number)
      and not facts.has_drive_from(db, number, calendar.day_at(tx.now))
  }

  leaving.take_off(staff, edit db, edit tx, number)
}

// Marking a drive again changes nothing, and marking it at all changes nothing else.
pub fn mark(staff: Staff, edit db: State, edit tx: Tx, number: DriveNumber) {
  claim succeeds
    == ((old db).drives.row(number) is some(saved)
      and saved.ending is none
      and (saved.mark is not none
        or marks.can_be_marked(old db, saved, staff.role, calendar.day_at(tx.now))))
  claim if succeeds and (old db).drives.row(number)?.mark is none {
    marks.was_marked(old db, db, number, staff.role, tx)
  }

  claim if (old db).drives.row(number)?.mark is not none { identical(db, old db) }
  claim changes_just_this_drive(old db, db, number)

  marks.mark(staff, edit db, edit tx, number)
}

pub fn remove_mark(staff: Staff, edit db: State, edit tx: Tx, number: DriveNumber) {
  claim succeeds
    == (staff.role >= Role.officer.rank()
      and (old db).drives.row(number) is some(saved)
      and saved.ending is none
      and saved.mark is not none)
  claim if succeeds { db.drives.row(number)?.mark is none }
  claim changes_just_this_drive(old db, db, number)

  marks.remove(staff, edit db, edit tx, number)
}

spec fn changes_just_this_drive(before: State, after: State, number: DriveNumber) -> Bool {
  identical(after, State { ..before, drives: after.drives })
    and after.drives.differs_only_at(before.drives, number)
}

pub fn set_fee(staff: Staff, edit db: State, start: Date, amount: Fee) {
  claim succeeds
    == (staff.role >= Role.officer.rank() and not facts.is_settled(old db, start.year_month()))
  claim if succeeds {
    db.fees.row(start) == amount and db.fees.differs_only_at((old db).fees, start)
  }

  fees.set(staff, edit db, start, amount)
}

// It changes nothing else, so no drive and no turn.
pub fn set_allowance(staff: Staff, edit db: State, seen: Allowance, amount: Allowance) {
  claim identical(db, State { ..old db, allowance: db.allowance })
  claim if seen == (old db).allowance {
    succeeds == (staff.role >= Role.officer.rank()) and (fails or db.allowance == amount)
  }

  _ = allowance.set(staff, edit db, Edit.of(seen, amount))
}

// Whatever the allowance is, the same guide gets a drive, for the same turn.
pub proof fn the_allowance_picks_no_guide(db: State, amount: Allowance, need: Need) {
  claim rotation.choose(State { ..db, allowance: amount }, need)?.place
    == rotation.choose(db, need)?.place
}

// Removing someone leaves no invitation in their name, and changes no turn and no pay.
pub fn disable(staff: Staff, edit db: State, edit tx: Tx, id: Text) {
  claim if succeeds {
    has_no_invitations(db, id) and changes_only_accounts(old db, db)
  }

  _ = people.set_disabled(staff, edit db, edit tx, id, true)
}

pub fn set_role(staff: Staff, edit db: State, edit tx: Tx, id: Text, role: Role) -> Int? {
  claim if succeeds { changes_only_accounts(old db, db) }
  claim if succeeds and result is not none { has_no_invitations(db, id) }

  people.set_role(staff, edit db, edit tx, id, role)
}

spec fn has_no_invitations(db: State, sender: Text) -> Bool {
  every invitee: Text { db.senders.row(invitee) != sender }
}

spec fn changes_only_accounts(before: State, after: State) -> Bool {
  identical(after, State {
    ..before,
    names: after.names,
    senders: after.senders,
    guides: after.guides,
  }) and facts.only_unties(before, after)
}

// The register's next line is a drive for just this need and party, with this guide.
spec fn adds_drive(
  before: State,
  after: State,
  need: Need,
  party: Party,
  guide: GuideNumber,
) -> Bool {
  after.drives.row(before.drives.size() + 1) is some(saved)
    and saved.need == need
    and saved.party == party
    and saved.guide == guide
    and saved.ending is none
}
