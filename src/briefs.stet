// A move in words, for the planner who drafts it and the manager who delivers it.
import ./moves { Pending }
import ./org { Org }
import ./teams { Place }

// `followers` is how many people are below them today.
pub data Brief {
  move: Pending,
  name: Text,
  title: Text,
  from: Place,
  to: Place,
  manager: Text,
  followers: Int,
}

pub fn describe(org: Org, moves: [Pending]) -> List<Brief> {
  claim if succeeds { result.size == moves.size }
  claim if succeeds {
    every i in 0..moves.size { identical(result[i].move, moves[i]) }
  }

  // The proof about an announcement's words needs these.
  claim if succeeds {
    every i in 0..moves.size { result[i].to.is_under(org, moves[i].proposal.new_boss) }
  }

  claim if succeeds {
    every i in 0..moves.size {
      org.employees.row(moves[i].id)?.boss is some(boss) and result[i].from.is_under(org, boss)
    }
  }

  if moves.is_empty() { return [] }  // Most people have none, so this spares them the count.
  counts = teams.head_counts(org)
  moves.map(move => {
    employee = org.get(move.id)
    Brief {
      move,
      name: employee.profile.name,
      title: employee.profile.title,
      from: teams.place_under(org, employee.boss else panic("the person at the top has no move")),
      to: teams.place_under(org, move.proposal.new_boss),
      manager: org.name_of(move.proposal.manager),
      followers: (counts.get(move.id) else panic("everyone is counted")) - 1,
    }
  })
}
