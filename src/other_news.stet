// The notes on a team's list, for people who won't simply go with its leader.
import ./briefing { Member }
import ./org { EmployeeId, Org }
import ./waves { NewBosses }

pub type Note = own_move(new_boss: Text) | goes_with(leader: Text)

// Their note is about one of these moves, and has its name from today's chart.
pub spec fn has_true_note(
  member: Member,
  org: Org,
  new_boss_of: fn(EmployeeId) -> EmployeeId?,
) -> Bool {
  match member.note {
    some(:own_move(name)) => new_boss_of(member.id) is some(boss) and is_named(org, boss, name)
    some(:goes_with(name)) => any leader: EmployeeId {
      new_boss_of(leader) is not none and is_named(org, leader, name)
    }
    none => true
  }
}

spec fn is_named(org: Org, id: EmployeeId, name: Str) -> Bool {
  org.employees.row(id)?.profile.name == name
}

// `team` has each person after their leader. A note gives away the move that it's about, so `plan`
// has only those that the list's reader may see.
pub fn add_notes(edit team: List<Member>, org: Org, plan: NewBosses, mover: EmployeeId) {
  proved require every member in team { member.note is none }
  claim if succeeds {
    every member in team { has_true_note(member, org, id => plan.get(id)) }
  }

  claim if succeeds {
    every member in team { (member.note is some(:own_move(_))) == plan.has(member.id) }
  }

  // Nothing else changes, so the same people are listed, in the same order and standing.
  claim team.size == (old team).size
  claim every i in 0..team.size { identical(Member { ..team[i], note: none }, (old team)[i]) }

  var nearest_movers = Map<EmployeeId, EmployeeId>()
  for at, edit member in team {
    invariant every i in 0..at { (team[i].note is some(:own_move(_))) == plan.has(team[i].id) }
    invariant every listed in team { has_true_note(listed, org, id => plan.get(id)) }
    invariant every _, leader in nearest_movers { plan.has(leader) }

    if plan.get(member.id) is some(new_boss) {
      member.note = :own_move(org.name_of(new_boss))
      nearest_movers[member.id] = member.id
      continue
    }

    // Their boss may be the delivering manager, who isn't listed, but can have a move too.
    boss_moves = member.boss != mover and plan.has(member.boss)
    nearest = if boss_moves { member.boss } else { nearest_movers.get(member.leader) else continue }
    member.note = :goes_with(org.name_of(nearest))
    nearest_movers[member.id] = nearest
  }
}
