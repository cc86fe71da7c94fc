// Each account has one role, which is saved as its rank (`user.role`). An export that takes `Staff`
// in place of `User` refuses anyone whose rank is below a planner's.

pub type Role = resident | planner | admin

// Accounts are saved with these numbers, so they mustn't change. No role has 2, 3 or 4.
pub table Role.rank(self) -> Int {
  :resident => 0
  :planner  => 1
  :admin    => 5
}

pub fn with_rank(rank: Int) -> Role {
  Role.all.filter(role => role.rank() <= rank).max_by(role => role.rank()) else :resident
}
