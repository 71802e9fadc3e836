// A move in words, for the planner who drafts it and the manager who delivers it.
import ./moves { Pending }
import ./org { EmployeeId, Org }
import ./teams { Place }

// `followers` is how many people are below them today.
pub data Brief {
  move: Pending,
  name: Text,
  title: Text,
  from: Place,
  to: Place,
  manager: Text,
  followers: Int,
}

pub fn describe(org: Org, moves: [Pending]) -> List<Brief> {
  claim if succeeds { result.size == moves.size }
  claim if succeeds {
    every i in 0..moves.size { identical(result[i].move, moves[i]) }
  }

  if moves.is_empty() { return [] }  // Most people have none, so this spares them the count.
  counts = teams.head_counts(org)
  moves.map(move => describe_one(org, counts, move))
}

pub fn describe_one(org: Org, head_counts: Map<EmployeeId, Int>, move: Pending) -> Brief {
  // The proof about an announcement's words needs these.
  spec mover = org.employees.row(move.id)
  claim if succeeds {
    identical(result.move, move) and result.name == mover?.profile.name
  }

  claim if succeeds {
    result.manager == org.employees.row(move.proposal.manager)?.profile.name
  }

  claim if succeeds {
    mover?.boss is some(boss) and result.from.is_under(org, boss)
  }

  claim if succeeds { result.to.is_under(org, move.proposal.new_boss) }

  employee = org.get(move.id)
  Brief {
    move,
    name: employee.profile.name,
    title: employee.profile.title,
    from: teams.place_under(org, employee.boss else panic("the person at the top has no move")),
    to: teams.place_under(org, move.proposal.new_boss),
    manager: org.name_of(move.proposal.manager),
    followers: (head_counts.get(move.id) else panic("everyone is counted")) - 1,
  }
}
