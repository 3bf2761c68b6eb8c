// Each account has one role, which is saved as its rank (`user.role`). An export that takes `Staff`
// in place of `User` refuses anyone but a lead.

// An installer is a plumber or an electrician. Everyone who joins starts as one.
pub type Role = installer | lead

// The gap is for roles that are added later, since a saved rank can't change its meaning.
pub table Role.rank(self) -> Int {
  :installer => 0
  :lead      => 5
}

pub fn is_lead(rank: Int) -> Bool { rank >= Role.lead.rank() }

// The rules all go by `is_lead`, so they'd prove just as well if everyone were one. The store gives
// rank 0 to whoever joins.
claim not is_lead(0) and every role: Role { is_lead(role.rank()) == (role is :lead) }

pub fn with_rank(rank: Int) -> Role {
  if is_lead(rank) { :lead } else { :installer }
}
