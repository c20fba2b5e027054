// Accounts, their names and their guides, and invitations.
part of rules

pub fn on_accounts(before: State, after: State, edit tx: Tx) {
  kept_one_guide_each =
    tx.keeps_rule("no account is tied to two guides", has_no_shared_account(before, after))
  proved require kept_one_guide_each

  kept_senders = tx.keeps_rule(
    "nobody puts an invitation in another's name",
    senders_act_for_themselves(before, after, tx),
  )
  proved require kept_senders

  // The rest read the store's own table of accounts, and aren't proved.
  renames_from_above =
    names_are_changed_from_above(before, after, tx.role, id => tx.members.get(id))
  tx.guard_rule("only a higher rank changes the name on an account", renames_from_above)

  ties_by_officer =
    accounts_in_use_are_tied_by_officers(before, after, tx.role, id => tx.members.get(id))
  tx.guard_rule("only an officer ties an account that's in use to a guide", ties_by_officer)

  has_senders = senders_keep_their_rights(after, id => tx.members.get(id))
  tx.guard_rule("an invitation is open only while its sender could send it", has_senders)

  ends_untied = untied_invitations_end(before, after, id => tx.members.get(id))
  tx.guard_rule("a member's invitation ends when it stops being a guide's sign-in", ends_untied)
}

fn has_no_shared_account(before: State, after: State) -> Bool {
  after.guides.all_new_values(
    before.guides,
    guide => guide.account,
    account => account is not some(id) or has_one_guide_at_most(after, id),
  )
}

fn has_one_guide_at_most(db: State, id: Str) -> Bool {
  claim result == every first: GuideNumber {
    every second: GuideNumber {
      if db.guides.row(first)?.account == id and db.guides.row(second)?.account == id {
        first == second
      }
    }
  }

  db.guides.count_by(it => it.account, id) <= 1
}

fn senders_act_for_themselves(before: State, after: State, tx: Tx) -> Bool {
  after.senders.all_changes(before.senders, (_, _, now) => now is none or now == tx.user_id)
}

// A drive shows the names of the accounts that entered and ended it. Someone who is only invited
// hasn't done either.
fn names_are_changed_from_above(
  before: State,
  after: State,
  rank: Int,
  member_with: fn(Str) -> Member?,
) -> Bool {
  after.names.all_changes(before.names, (id, was, _) => {
    member = member_with(id) else return true
    was is none or member.invited or member.role < rank
  })
}

// An account that's only invited isn't in use yet.
fn accounts_in_use_are_tied_by_officers(
  before: State,
  after: State,
  rank: Int,
  member_with: fn(Str) -> Member?,
) -> Bool {
  roles.is_officer(rank)
    or after.guides.all_new_values(
      before.guides,
      guide => guide.account,
      account => account is not some(id) or member_with(id)?.invited != false,
    )
}

// A rule can't see which accounts have changed, so this reads every open invitation.
fn senders_keep_their_rights(db: State, member_with: fn(Str) -> Member?) -> Bool {
  for row in db.senders.all() {
    (some(invitee), some(sender)) =
      (member_with(row.key()), member_with(row.value())) else return false
    if not invitee.invited or sender.disabled { return false }
    if not roles.is_staff(sender.role) or sender.role < invitee.role { return false }
  }

  true
}

// Otherwise its link would let someone join in the guide's name.
fn untied_invitations_end(before: State, after: State, member_with: fn(Str) -> Member?) -> Bool {
  after.guides.all_changes(before.guides, (_, was, now) => {
    id = was?.account else return true
    if now?.account == id { return true }
    member = member_with(id) else return true
    not member.invited or roles.is_staff(member.role)
  })
}
