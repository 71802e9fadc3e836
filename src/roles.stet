// Each account has one role, which is saved as its rank (`user.role`). Being a manager isn't a
// role, since that comes from the chart. An export that takes `Staff` is only for planners.

pub type Role = employee | planner

// A saved rank can't change its meaning, so there's a gap for later roles.
pub table Role.rank(self) -> Int {
  :employee => 0
  :planner  => 5
}

pub fn is_planner(rank: Int) -> Bool { rank >= Role.planner.rank() }

pub fn with_rank(rank: Int) -> Role {
  if is_planner(rank) { :planner } else { :employee }
}
