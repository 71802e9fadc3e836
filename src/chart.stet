// The organization chart, as every employee sees it.
import server/backend { User }
import ./access
import ./org { EmployeeId }
import ./state { State }

pub data Card { key id: EmployeeId, name: Text, title: Text, team: Text, boss: EmployeeId? }

export query show(user: User, db: State) -> List<Card> {
  _ = access.viewer(db, user)
  db.org.employees.all().to_list().map(((id, employee)) => Card {
    id,
    name: employee.profile.name,
    title: employee.profile.title,
    team: employee.profile.team,
    boss: employee.boss,
  })
}
