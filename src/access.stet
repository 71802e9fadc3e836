// Who may see what. Exports ask these functions, or take `Staff`, and don't test the user
// themselves.
import calls
import server/backend { User }
import ./org { EmployeeId }
import ./roles
import ./state { State }

// Someone who belongs here. A planner may come from outside the company, and have no place on the
// chart.
pub check Viewer { pub readonly employee: EmployeeId?, pub readonly is_planner: Bool }

pub fn viewer(db: State, user: User) -> Viewer {
  (employee, is_planner) = (db.employee_of(user.id), roles.is_planner(user.role))
  if employee is none and not is_planner {
    fail calls.forbidden("Your email address isn't on the chart. Ask a planner to add it.")
  }

  Viewer { employee, is_planner }
}
