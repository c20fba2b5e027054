// The rules that State holds every change to. They're written apart from the code that makes the
// changes, so that one slip can't alter both.
import server/saved_state { Tx }
import ./roles
import ./state { Guide, State }

pub fn is_within_rights(before: State, after: State, tx: Tx) -> Bool {
  if roles.is_staff(tx.role) { return true }

  after.names.all_changes(before.names, (id, _, _) => id == tx.user_id)
    and after.guides.all_changes(before.guides, (_, was, now) => is_own_edit(was, now, tx.user_id))
    and after.away.all_changes(before.away, (key, _, _) => {
      before.guides.get(key.0)?.account == tx.user_id
    })
}

// All that a guide may change in their own entry is the languages.
fn is_own_edit(was: Guide?, now: Guide?, user_id: Str) -> Bool {
  (some(old_guide), some(new_guide)) = (was, now) else return false
  old_guide.account == user_id
    and new_guide == Guide { ..old_guide, languages: new_guide.languages }
}
