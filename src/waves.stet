// The suggested briefing order. Leaders hear first: a move's wave comes after those of everyone who
// will be above that person. So nobody joins a team that's about to move itself, and the moves in
// one wave can be confirmed in any order without making a loop.
import ./moves { Pending }
import ./org { EmployeeId, Org }

// The new boss of each person who has an unconfirmed move.
pub type NewBosses = Map<EmployeeId, EmployeeId>

pub fn new_bosses(moves: [Pending]) -> NewBosses {
  Map.of(moves, move => (move.id, move.proposal.new_boss))
}

pub data Turn {
  wave: Int,

  // The nearest person above them in the planned chart who moves too. This is only advice.
  follows: EmployeeId?,

  // If the move would make a loop today, these are the moves that take the new boss out from under
  // them.
  waits_for: List<EmployeeId>,
}

// A move has no turn if its planned line runs into a loop, of the people who are listed.
pub type Timing = scheduled(Turn) | looped(List<EmployeeId>)

pub fn timing(org: Org, plan: NewBosses, id: EmployeeId) -> Timing {
  var line: List<EmployeeId> = [id]
  while planned_boss(org, plan, line[line.size - 1]) is some(boss) {
    if line.find(boss) is some(start) { return :looped(line[start..]) }
    line.push(boss)
  }

  movers_above = line[1..].filter(person => plan.has(person))
  :scheduled(Turn {
    wave: movers_above.size + 1,
    follows: movers_above.first(),
    waits_for: blockers(org, plan, id, movers_above),
  })
}

fn planned_boss(org: Org, plan: NewBosses, id: EmployeeId) -> EmployeeId? {
  if plan.has(id) { plan.get(id) } else { org.employees.get(id)?.boss }
}

// Follows the planned line upward, a move at a time, until it has left the team that `id` has
// today.
fn blockers(
  org: Org,
  plan: NewBosses,
  id: EmployeeId,
  movers_above: [EmployeeId],
) -> List<EmployeeId> {
  var found = List<EmployeeId>()
  for mover in movers_above {
    landing = plan.get(found.last() else id) else break
    if not org.is_within(landing, id) { break }
    found.push(mover)
  }

  found
}

// The moves that have a turn, earliest wave first.
pub fn in_order(org: Org, moves: [Pending]) -> List<Pending> {
  plan = new_bosses(moves)
  var turns = List<(Int, Pending)>()
  for move in moves {
    if timing(org, plan, move.id) is :scheduled(turn) { turns.push((turn.wave, move)) }
  }

  turns.sorted_by(turn => turn.0).map(turn => turn.1)
}
