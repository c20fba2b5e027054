// The extra that a drive in a foreign language earns.
import calls { Edit }
import server/backend { Staff, User }
import ./roles
import ./state { Allowance, State }

export query current(_: User, db: State) -> Allowance { db.allowance }

export mutation set(staff: Staff, edit db: State, change: Edit<Allowance>) -> Allowance {
  roles.check_officer(staff.role)
  db.allowance = change.over(db.allowance)
  db.allowance
}
