// The moves that have been confirmed, which every employee may see.
import fields
import server/backend { User }
import ./access
import ./org { EmployeeId }
import ./state { State }
import ./teams { Place }

pub data Change {
  key number: Int,
  employee: EmployeeId,
  name: Text,
  from: Place,
  to: Place,
  new_title: Text,
  told_by: Text,
  at: Moment,
}

pub Change is fields.Fields

export query newest_first(user: User, db: State) -> List<Change> {
  claim if succeeds { access.belongs(db, user) }

  _ = access.viewer(db, user)
  db.announcements.all().reversed().to_list().map(((number, announcement)) => {
    state.Announcement { employee, name, from, to, new_title, told_by, at } = announcement
    Change { number, employee, name, from, to, new_title, told_by, at }
  })
}
