// The notes on a team's list, for people who won't simply go with its leader.
import ./briefing { Member }
import ./org { EmployeeId, Org }
import ./waves { NewBosses }

pub type Note = own_move(new_boss: Text) | goes_with(leader: Text)

// `team` has each person after their leader. A note gives away the move that it's about, so `plan`
// has only those that the list's reader may see.
pub fn add_notes(edit team: List<Member>, org: Org, plan: NewBosses, mover: EmployeeId) {
  var nearest_movers = Map<EmployeeId, EmployeeId>()
  for edit member in team {
    if plan.get(member.id) is some(new_boss) {
      member.note = :own_move(org.name_of(new_boss))
      nearest_movers[member.id] = member.id
      continue
    }

    // Their boss may be the delivering manager, who isn't listed, but can have a move too.
    boss_moves = member.boss != mover and plan.has(member.boss)
    nearest = if boss_moves { member.boss } else { nearest_movers.get(member.leader) else continue }
    member.note = :goes_with(org.name_of(nearest))
    nearest_movers[member.id] = nearest
  }
}
