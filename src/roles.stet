// Each account has one role, which is saved as its rank (`user.role`). An export that takes `Staff`
// in place of `User` is only for admins.

pub type Role = student | instructor | admin

// Accounts are saved with these ranks, so none can change its meaning.
pub table Role.rank(self) -> Int {
  :student    => 0
  :instructor => 1
  :admin      => 5
}

pub fn with_rank(rank: Int) -> Role {
  Role.all.filter(role => role.rank() <= rank).max_by(role => role.rank()) else :student
}
