// The organization chart, as every employee sees it.
import server/backend { User }
import ./state { EmployeeId, State }

pub data Card { key id: EmployeeId, name: Text, title: Text, team: Text, boss: EmployeeId? }

export query show(_user: User, db: State) -> List<Card> {
  db.employees.all().to_list().map(((id, employee)) => Card {
    id,
    name: employee.profile.name,
    title: employee.profile.title,
    team: employee.profile.team,
    boss: employee.boss,
  })
}
