// Each account has one role, which is saved as its rank (`user.role`). An export that takes `Staff`
// in place of `User` refuses anyone but a restorer.

pub type Role = keeper | restorer

// The gap is for roles that are added later, since a saved rank can't change its meaning.
pub table Role.rank(self) -> Int {
  :keeper   => 0
  :restorer => 5
}

pub fn is_restorer(rank: Int) -> Bool { rank >= Role.restorer.rank() }

// The rules and the code both call `is_restorer`, so only this would notice a mistake in it.
claim every role: Role { is_restorer(role.rank()) == (role is :restorer) }

pub fn with_rank(rank: Int) -> Role {
  if is_restorer(rank) { :restorer } else { :keeper }
}
