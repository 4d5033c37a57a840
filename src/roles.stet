// Each account has one role, which is saved as its rank (`user.role`). An export that takes `Staff`
// in place of `User` is for operators and managers.
import calls

pub type Role = representative | operator | manager

// The gap is for roles that are added later, since a saved rank can't change its meaning.
pub table Role.rank(self) -> Int {
  :representative => 0
  :operator       => 1
  :manager        => 5
}

pub fn with_rank(rank: Int) -> Role {
  Role.all.filter(role => role.rank() <= rank).max_by(role => role.rank()) else :representative
}

pub fn check_at_least(rank: Int, least: Role) {
  if rank < least.rank() { fail calls.forbidden("You aren't allowed to do that.") }
}

// The lowest role that may invite someone to this one.
pub table Role.least_inviter(self) -> Role {
  :representative       => :operator
  :operator or :manager => :manager
}
