// Who may see what. Exports ask these functions, or take `Staff`, and don't test the user
// themselves.
import calls { Seen }
import server/backend { Staff, User }
import server/private_rows
import ./moves { Pending }
import ./org { EmployeeId }
import ./roles
import ./state { State }

// Someone who belongs here. A planner may come from outside the company, and have no place on the
// chart.
pub check Viewer { pub readonly employee: EmployeeId?, pub readonly is_planner: Bool }

pub fn viewer(db: State, user: User) -> Viewer {
  (employee, is_planner) = (db.employee_of(user.id), roles.is_planner(user.role))
  if employee is none and not is_planner {
    fail calls.forbidden("Your email address isn't on the chart. Ask a planner to add it.")
  }

  Viewer { employee, is_planner }
}

pub fn planner(_: Staff) -> Viewer { Viewer { employee: none, is_planner: true } }

// This is the only way to read a move. One that the viewer may not see is the same as none.
pub fn find_move(db: State, viewer: Viewer, id: EmployeeId) -> Pending? {
  claim if result is some(found) and not viewer.is_planner {
    found.sent_at is not none and viewer.employee == found.proposal.manager
  }

  stored = try db.moves.get(id)
  saved = try stored.read(private_rows.read_as(moves.owner))
  if not viewer.is_planner and not saved.is_sent_to(viewer.employee) { return none }
  Pending { id, proposal: saved.proposal, sent_at: saved.sent_at }
}

pub fn move(db: State, viewer: Viewer, id: EmployeeId) -> Pending {
  find_move(db, viewer, id) else fail calls.not_found("That move has been confirmed or taken back.")
}

// Fails unless the move is still as the viewer's screen showed it.
pub fn move_as_seen(db: State, viewer: Viewer, seen: Seen<Pending>) -> Pending {
  saved = move(db, viewer, seen.value.id)
  seen.check_unchanged(saved)
  saved
}

pub fn all_moves(db: State, viewer: Viewer) -> List<Pending> {
  db.moves.all().keys().filter_map(id => find_move(db, viewer, id))
}

// A planner who is also a manager can see their drafts, but doesn't deliver those.
pub fn moves_to_deliver(db: State, viewer: Viewer) -> List<Pending> {
  manager = viewer.employee else return []
  assigned = db.moves.all_with_key(it => it.manager, manager).keys()
  assigned.filter_map(id => find_move(db, viewer, id)).filter(it => it.sent_at is not none)
}

pub fn move_to_confirm(db: State, viewer: Viewer, seen: Seen<Pending>) -> Pending {
  saved = move_as_seen(db, viewer, seen)
  if saved.sent_at is none or viewer.employee != saved.proposal.manager {
    fail calls.forbidden("Only the manager that a move was sent to can confirm it.")
  }

  saved
}
