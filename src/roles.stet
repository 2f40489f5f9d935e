// Each account has one role, which is saved as its rank (`user.role`). access.stet says what each
// role may do.
pub table Role | title: Str {
  officer      | "Officer"
  planner      | "Planner"
  supervisor   | "Supervisor"
  admin        | "Admin"
}

// The gaps are for roles that are added later, since a saved rank can't change its meaning.
pub table Role.rank(self) -> Int {
  :officer    => 0
  :planner    => 1
  :supervisor => 3
  :admin      => 5
}

pub fn with_rank(rank: Int) -> Role {
  Role.all.filter(role => role.rank() <= rank).max_by(role => role.rank()) else :officer
}
