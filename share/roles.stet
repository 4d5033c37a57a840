// Each account has one role, which is saved as its rank (`user.role`). An export that takes `Staff`
// in place of `User` is for operators and managers.

pub type Role = representative | operator | manager

// The gap is for roles that are added later, since a saved rank can't change its meaning.
pub table Role.rank(self) -> Int {
  :representative => 0
  :operator       => 1
  :manager        => 5
}

pub fn with_rank(rank: Int) -> Role {
  Role.all.filter(role => role.rank() <= rank).max_by(role => role.rank()) else :representative
}

// The lowest role that may invite someone to this one.
table Role.least_inviter(self) -> Role {
  :representative       => :operator
  :operator or :manager => :manager
}

pub fn Role.may_invite(self, invitee: Role) -> Bool { @rank() >= invitee.least_inviter().rank() }
