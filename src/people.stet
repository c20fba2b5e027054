// What clerks and officers do to other people's accounts. Each can change those of a lower rank,
// and officers can also demote or disable each other. Nobody can change their own, so an officer is
// always left.
//
// Nothing here sets a password or an address, since whoever can do that can sign in as anyone, and
// read what's private to them. People choose their own passwords, by a link that's mailed to them.
import calls
import fields
import server/backend { After, Staff, Tx }
import server/members
import ./access
import ./account
import ./account_mail
import ./invitations
import ./roles { Role }
import ./state { database, Guide, GuideNumber, State, UserName }

// If the role went to whoever joined first, a stranger could take over a new server. If no officer
// can sign in, a new ADMIN_EMAIL adds another, who can then disable the old ones.
pub fn add_first_officer() {
  members.add_admin_from_env_with(
    "ADMIN_EMAIL",
    "ADMIN_PASSWORD",
    database,
    Role.officer.rank(),
    (draft, officer) => { draft.state.names.insert(officer.id, "Range Officer") },
  )
}

pub data Person {
  key id: Text,
  name: Text,
  email: Text,
  role: Role,
  guide: GuideNumber?,
  is_invited: Bool,
  is_disabled: Bool,
  may_change: Bool,
}

pub Person is fields.Fields

export query list(staff: Staff) -> List<Person> {
  database.members().list().items.map(member => Person {
    id: member.id,
    name: account.name_of(database.state(), member.id),
    email: member.name,
    role: roles.with_rank(member.role),
    guide: access.own_number(database.state(), member.id),
    is_invited: member.invited,
    is_disabled: member.disabled,
    may_change: access.may_change_account(staff, member),
  })
}

// Adds a member, and mails them a link. Until they've used it, inviting them again sends a new one.
// Checking the mail settings needs a port, which a transaction can't use. So this returns `After`,
// and Invitation's `save` is the transaction.
export mutation invite(_: Staff, name: UserName, email: Text, role: Role) -> After<Invitation, ()> {
  account_mail.check_can_send()
  After(Invitation { name, email, role })
}

data Invitation { name: UserName, email: Text, role: Role }

Invitation is backend.Change {
  fn save(self, staff: Staff, edit db: State, edit tx: Tx) {
    if @role is not :member { roles.check_officer(staff.role) }
    member = invitations.send(edit db, edit tx, staff, @email)
    members.set_role(edit tx, member.id, @role.rank(), members.as_staff(staff), database)
    db.names.put(member.id, @name)
  }
}

// Whether a guide was mailed an invitation, or only tied to an account that already existed.
pub type SignInGiven = invited | tied

// Ties an account to a guide, in place of any that the guide had. An officer can give the address
// of an existing account, which is left as it is. Any other address is invited.
export mutation invite_guide(
  _: Staff,
  number: GuideNumber,
  email: Text,
) -> After<GuideInvitation, SignInGiven> {
  After(GuideInvitation { number, email, can_send_mail: account_mail.can_send() })
}

data GuideInvitation { number: GuideNumber, email: Text, can_send_mail: Bool }

GuideInvitation is backend.Change {
  fn save(self, staff: Staff, edit db: State, edit tx: Tx) -> SignInGiven {
    guide = access.guide(db, @number)

    // An invitation that's still open is sent again, since its link may have expired.
    (id, given) = if tx.members.by_name(@email) is some(existing)
        and (existing.disabled or not existing.invited)
        and access.may_tie_existing_account(staff.role) {
      (existing.id, SignInGiven.tied)
    } else {
      if not @can_send_mail { fail account_mail.refusal() }
      invitee = invitations.send(edit db, edit tx, staff, @email)
      db.names.put(invitee.id, guide.name)
      (invitee.id, SignInGiven.invited)
    }

    tie(edit db, @number, guide, id)

    // The address that this replaces may have been mistyped, and so be a stranger's.
    if guide.account is some(replaced) and replaced != id {
      invitations.end_if_for_member(edit db, edit tx, staff, replaced)
    }

    given
  }
}

fn tie(edit db: State, number: GuideNumber, guide: Guide, id: Str) {
  if access.own_number(db, id) is some(other) and other != number {
    fail calls.invalid("No. {other} already has that address.", field: "email")
  }

  db.guides.put(number, Guide { ..guide, account: Text(id) })
}

export mutation withdraw(staff: Staff, edit db: State, edit tx: Tx, id: Text) {
  invitations.end(edit db, edit tx, staff, id)
}

// If this lowers their role, their open invitations end, and it returns how many did.
export mutation set_role(staff: Staff, edit db: State, edit tx: Tx, id: Text, role: Role) -> Int? {
  roles.check_officer(staff.role)
  was = tx.members.get(id)
  members.set_role(edit tx, id, role.rank(), members.as_staff(staff), database)
  member = was else panic("members.set_role refuses an unknown id")
  if member.invited { invitations.take_over(edit db, tx, id) }
  if role.rank() >= member.role { return none }
  invitations.end_all_from(edit db, edit tx, staff, id)
}

// For someone who has left. They're signed out and can't sign in, and their rows stay. Their open
// invitations end, and disabling returns how many did.
export mutation set_disabled(
  staff: Staff,
  edit db: State,
  edit tx: Tx,
  id: Text,
  is_disabled: Bool,
) -> Int? {
  if not is_disabled {
    members.enable(edit tx, id, members.as_staff(staff), database)
    return none
  }

  members.disable(edit tx, id, members.as_staff(staff), database)
  invitations.end_all_from(edit db, edit tx, staff, id)
}
