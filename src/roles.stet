// Each account has one role, which is saved as its rank (`user.role`). An export that takes `Staff`
// in place of `User` refuses anyone whose rank is below a clerk's.
import calls

pub type Role = member | clerk | officer

// The gap is for roles that you add later, since a saved rank can't change its meaning.
pub table Role.rank(self) -> Int {
  :member  => 0
  :clerk   => 1
  :officer => 5
}

pub fn with_rank(rank: Int) -> Role {
  Role.all.filter(role => role.rank() <= rank).max_by(role => role.rank()) else :member
}

pub fn is_staff(rank: Int) -> Bool { rank >= Role.clerk.rank() }
pub fn is_officer(rank: Int) -> Bool { rank >= Role.officer.rank() }

pub fn check_officer(rank: Int) {
  if not is_officer(rank) { fail calls.forbidden("Only an officer can do that.") }
}
