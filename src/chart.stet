// The organization chart, as every employee sees it.
import server/backend { User }
import ./access
import ./org { EmployeeId, Org }
import ./state { State }
import ./teams

pub data Card {
  key id: EmployeeId,
  name: Text,
  title: Text,
  team: Text,
  boss: EmployeeId?,
  head_count: Int,
}

export query show(user: User, db: State) -> List<Card> {
  claim if succeeds { access.belongs(db, user) }

  _ = access.viewer(db, user)
  cards_of(db.org)
}

pub fn cards_of(org: Org) -> List<Card> {
  counts = teams.head_counts(org)
  org.employees.all().to_list().map(((id, employee)) => Card {
    id,
    name: employee.profile.name,
    title: employee.profile.title,
    team: employee.profile.team.trim(),
    boss: employee.boss,
    head_count: counts.get(id) else panic("everyone is counted"),
  })
}
