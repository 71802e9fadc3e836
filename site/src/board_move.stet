// Where a move stands on the planner's board, going by both the plan and its manager's account.
import ../../share/lockouts { AccountProblem }
import ../../src/org { EmployeeId }
import ../../src/plan { PlannedMove }

// `lockout` says why its manager can't sign in, whether or not the move has been sent.
pub data BoardMove { planned: PlannedMove, lockout: Text? }

pub fn BoardMove.new(planned: PlannedMove, problems: Map<EmployeeId, AccountProblem>) -> BoardMove {
  problem = problems.get(planned.brief.move.proposal.manager)
  BoardMove {
    planned,
    lockout: lockouts.reason(planned.brief.manager, planned.manager_has_address, problem),
  }
}

pub fn BoardMove.can_be_sent(self) -> Bool { @planned.obstacle is none and @lockout is none }

pub table Stage | label: Str     | tone: Literal {
  draft         | "Draft"        | ""
  waiting       | "Must wait"    | "warning"
  looped        | "Loop"         | "danger"
  locked_out    | "Blocked"      | "warning"
  sent          | "With manager" | "primary"
}

pub fn BoardMove.stage(self) -> Stage {
  // A confirmation goes by today's chart, so a loop that's only planned doesn't stop one.
  if @planned.brief.move.sent_at is not none and not @planned.is_on_hold {
    return if @lockout is none { :sent } else { :locked_out }
  }

  if @planned.wave is none { return :looped }
  if @planned.is_on_hold { :waiting } else { :draft }
}
