// Who has joined a team since its manager's page first had it. This is kept apart from the cards
// and their rows, which come and go as the manager scrolls, searches or visits another screen.
import ../../src/briefing { Member }
import ../../src/org { EmployeeId }

// By mover, the people who were on the team at first, or whom a notice has pointed out since.
var known = Map<EmployeeId, Set<EmployeeId>>()

// Someone who leaves is forgotten, and so is a newcomer if they come back.
pub fn follow(mover: EmployeeId, team: [Member]) {
  present = Set.of(team.map(member => member.id))
  @known.get_or_insert(mover, present).retain_all(present)
}

// Returns the newcomers among these people, for a notice. They aren't newcomers after that.
pub fn point_out(mover: EmployeeId, people: [Member]) -> List<Member> {
  edit familiar = @known.get_or_insert(mover, Set())
  joined = people.filter(member => not familiar.has(member.id))
  familiar.extend(joined.map(member => member.id))
  joined
}
