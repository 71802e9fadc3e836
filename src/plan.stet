// The whole plan, as a planner sees it.
import server/backend { Staff }
import ./access
import ./moves { Pending }
import ./state { State }
import ./org { EmployeeId }

export query move_of(staff: Staff, db: State, id: EmployeeId) -> Pending? {
  access.find_move(db, access.planner(staff), id)
}
