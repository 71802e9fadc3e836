// How a planner keeps the chart as it is today. Everyone sees these changes at once.
import calls { Edit, Seen }
import server/backend { Staff }
import ./org { Employee, EmployeeId, Profile }
import ./state { State }

pub data Details { profile: Profile, boss: EmployeeId? }

fn Details.new(employee: Employee) -> Details {
  Details { profile: employee.profile, boss: employee.boss }
}

export query details(_: Staff, db: State, id: EmployeeId) -> Details { Details(db.org.get(id)) }

export mutation add(_: Staff, edit db: State, boss: EmployeeId?, profile: Profile) -> EmployeeId {
  db.org.add(profile, boss)
}

export mutation correct(
  _: Staff,
  edit db: State,
  id: EmployeeId,
  change: Edit<Details>,
) -> Details {
  saved = Details(db.org.get(id))
  wanted = change.over(saved)
  if wanted.boss != saved.boss {
    db.org.set_boss(id, wanted.boss else fail calls.invalid("Choose who they report to."))
  }

  db.org.set_profile(id, wanted.profile)
  wanted
}

export mutation remove(_: Staff, edit db: State, id: EmployeeId, name: Seen<Text>) {
  name.check_unchanged(db.org.name_of(id))
  db.org.remove(id)
}
