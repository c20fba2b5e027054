// What each role may change.
part of rules

pub fn on_rights(before: State, after: State, edit tx: Tx) {
  kept_rights =
    tx.keeps_rule("people change only what their role allows", is_within_rights(before, after, tx))
  proved require kept_rights

  kept_past = tx.keeps_rule(
    "only an officer changes a past drive",
    past_is_left_to_officers(before, after, tx),
  )
  proved require kept_past
}

fn is_within_rights(before: State, after: State, tx: Tx) -> Bool {
  if roles.is_officer(tx.role) { return true }
  if not after.fees.all_changes(before.fees, (_, _, _) => false) { return false }
  if not after.closed.all_changes(before.closed, (_, _, _) => false) { return false }
  if after.allowance != before.allowance { return false }
  if roles.is_staff(tx.role) {
    return after.guides.all_changes(
      before.guides,
      (_, was, now) => (was?.has_left == true) == (now?.has_left == true),
    )
      and after.drives.all_changes(
        before.drives,
        (_, was, now) => was?.mark is none or now?.mark == was?.mark,
      )
  }

  after.names.all_changes(before.names, (id, _, _) => id == tx.user_id)
    and after.senders.all_changes(before.senders, (id, _, now) => id == tx.user_id and now is none)
    and after.guides.all_changes(before.guides, (_, was, now) => is_own_edit(was, now, tx.user_id))
    and after.drives.all_changes(before.drives, (_, _, _) => false)
    and after.missed.all_changes(before.missed, (_, _, _) => false)
    and after.away.all_changes(before.away, (key, _, _) => {
      before.guides.get(key.0)?.account == tx.user_id
    })
}

// All that a guide may change in their own entry is the languages.
fn is_own_edit(was: Guide?, now: Guide?, user_id: Str) -> Bool {
  (some(old_guide), some(new_guide)) = (was, now) else return false
  old_guide.account == user_id
    and new_guide == Guide { ..old_guide, languages: new_guide.languages }
}

fn past_is_left_to_officers(before: State, after: State, tx: Tx) -> Bool {
  roles.is_officer(tx.role)
    or after.drives.all_old_rows(before.drives, drive => drive.need.day >= calendar.day_at(tx.now))
}
