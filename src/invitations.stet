// Whom each open invitation belongs to, and the ways that one ends. The calls are in people.stet.
import server/backend { Staff, Tx }
import server/members { Member }
import server/password_reset
import ./access
import ./facts
import ./roles
import ./state { database, State }

// Mails a link, which replaces any earlier one.
pub fn send(edit db: State, edit tx: Tx, staff: Staff, email: Str) -> Member {
  invitee = password_reset.invite(edit tx, email, members.as_staff(staff), database)
  take_over(edit db, tx, invitee.id)
  invitee
}

// The invitation then belongs to the caller, whoever sent it before.
pub fn take_over(edit db: State, tx: Tx, id: Str) { db.senders.put(id, tx.user_id) }

// Removes someone who hasn't accepted, which ends their link and frees their address.
pub fn end(edit db: State, edit tx: Tx, staff: Staff, id: Str) {
  members.withdraw_invitation(edit tx, id, members.as_staff(staff), database)
  db.names.remove(id)
  db.senders.remove(id)
  if access.own_number(db, id) is some(number) {
    _ = db.guides.update(number, guide => { guide.account = none })
  }
}

// This leaves alone an account that's in use, and an invitation for a clerk or an officer.
pub fn end_if_for_member(edit db: State, edit tx: Tx, staff: Staff, id: Str) {
  if tx.members.get(id) is some(invitee) and invitee.invited and not roles.is_staff(invitee.role) {
    end(edit db, edit tx, staff, id)
  }
}

// Returns how many there were. A disabled one ends too, or enabling it could let its invitee in.
pub fn end_all_from(edit db: State, edit tx: Tx, staff: Staff, sender: Str) -> Int {
  sent = db.senders.all().to_list().filter(row => row.1 == sender)
  for done, (invitee, _) in sent {
    invariant facts.only_unties(old db, db)
    invariant every other: Text {
      if db.senders.row(other) == sender {
        any i in done..sent.size { sent[i].0 == other }
      }
    }

    end(edit db, edit tx, staff, invitee)
  }

  sent.size
}
