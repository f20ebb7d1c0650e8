// Each account has one role, which is saved as its rank (`user.role`). An export that takes `Staff`
// in place of `User` refuses anyone but a captain.

// Everyone who joins by themselves waits for a captain to let them in.
pub type Role = waiting | volunteer | captain

// The gap is for roles that are added later, since a saved rank can't change its meaning.
pub table Role.rank(self) -> Int {
  :waiting   => 0
  :volunteer => 1
  :captain   => 5
}

// The rules and claims all go by these ranks. Someone who has just joined has rank 0.
claim 0 == Role.waiting.rank() < Role.volunteer.rank() < Role.captain.rank()

pub fn with_rank(rank: Int) -> Role {
  Role.all.filter(role => role.rank() <= rank).max_by(role => role.rank()) else :waiting
}
