// The rules that State holds every change to. They're written apart from the code that makes the
// changes, so that one slip can't alter both.
import server/saved_state { Tx }
import ./roles
import ./state { State }

pub fn is_within_rights(before: State, after: State, tx: Tx) -> Bool {
  if roles.is_staff(tx.role) { return true }

  after.names.all_changes(before.names, (id, _, _) => id == tx.user_id)
    and after.guides.all_changes(before.guides, (_, _, _) => false)
}
