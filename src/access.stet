// Who may see and do what. An export that's only for clerks and officers takes `Staff`, and the
// others ask these functions, and don't test the user themselves.
import calls
import time { Date }
import server/backend { Staff, User }
import server/members { Member }
import server/private_rows { Private }
import ./drive { Drive, DriveNumber }
import ./roles
import ./state { Absence, Guide, GuideNumber, State }

// Every member may see every guide.
pub fn guide(db: State, number: GuideNumber) -> Guide {
  db.guides.get(number) else fail calls.not_found("There's no guide with that number.")
}

// Every member may see every drive.
pub fn drive(db: State, number: DriveNumber) -> Drive {
  db.drives.get(number) else fail calls.not_found("There's no such drive.")
}

// Nobody may change a drive that has ended.
pub fn standing_drive(db: State, number: DriveNumber) -> Drive {
  saved = drive(db, number)
  match saved.ending?.kind {
    some(:canceled) => fail calls.invalid("That drive has already been canceled.")
    some(:handed_on) => fail calls.invalid("That drive has already been handed on.")
    none => saved
  }
}

pub fn own_number(db: State, user_id: Str) -> GuideNumber? {
  db.guides.find(it => it.account, user_id)?.0
}

// Staff act for any guide, since some have no phone.
pub fn may_act_for(db: State, user: User, number: GuideNumber) -> Bool {
  roles.is_staff(user.role) or db.guides.get(number)?.account == user.id
}

pub fn guide_to_act_for(db: State, user: User, number: GuideNumber) -> Guide {
  if not may_act_for(db, user, number) {
    fail calls.forbidden("You can only change your own languages and days away.")
  }

  guide(db, number)
}

pub fn may_book(rank: Int, day: Date, today: Date) -> Bool { roles.is_staff(rank) and day >= today }

// Canceling a drive that has already been driven would hand its guide a free turn.
pub fn may_cancel(rank: Int, day: Date, today: Date) -> Bool {
  may_book(rank, day, today) or roles.is_officer(rank)
}

pub fn may_mark(rank: Int, day: Date, today: Date) -> Bool {
  (roles.is_staff(rank) and day == today) or (roles.is_officer(rank) and day < today)
}

// Whether People offers to change an account. The store refuses the change by the same rule.
pub fn may_change_account(staff: Staff, member: Member) -> Bool {
  member.role < staff.role
    or (member.role == staff.role and roles.is_officer(staff.role) and member.id != staff.id)
}

// An account's name is on the drives that it entered, so a clerk can't change their own.
pub fn may_rename_account(rank: Int, member: Member) -> Bool { member.role < rank }

// Whoever holds a guide's sign-in can read why they've been away.
pub fn may_tie_existing_account(rank: Int) -> Bool { roles.is_officer(rank) }

// An absence belongs to a guide's number and not to their account, which they may not have.
pub fn private_to(number: GuideNumber, take detail: Absence) -> Private<Absence> {
  Private("{number}", detail)
}

// Returns why a guide is away, or none if the user may not know.
pub fn absence(db: State, user: User, stored: Private<Absence>) -> Absence? {
  claim if result is not none and user.role < roles.Role.clerk.rank() {
    stored.owner.to_int() is some(owner) and db.guides.row(owner)?.account == user.id
  }

  if not may_act_for(db, user, try stored.owner.to_int()) { return none }
  copy try stored.read(private_rows.read_as(stored.owner))
}
