// Who may see what. Exports ask these functions, or take `Staff`, and don't test the user
// themselves.
import calls { Seen }
import server/backend { Staff, User }
import server/private_rows
import ./briefing { Briefing }
import ./moves { Move, Moves, Pending }
import ./org { EmployeeId }
import ./roles { Role }
import ./state { State }
import ./waves { NewBosses }

// Someone who belongs here. A planner may come from outside the company, and have no place on the
// chart.
pub check Viewer { pub readonly employee: EmployeeId?, pub readonly is_planner: Bool }

pub fn viewer(db: State, user: User) -> Viewer {
  // An account is only ever taken for the person who has its address now.
  claim if succeeds and result.employee is some(id) { has_address_of(db, user, id) }
  claim if succeeds { result.is_planner == (user.role >= Role.planner.rank()) }
  claim if succeeds { result.is_planner or result.employee is not none }

  (employee, is_planner) = (db.employee_of(user.id), roles.is_planner(user.role))
  if employee is none and not is_planner {
    fail calls.forbidden("Your email address isn't on the chart. Ask a planner to add it.")
  }

  Viewer { employee, is_planner }
}

pub spec fn has_address_of(db: State, user: User, id: EmployeeId) -> Bool {
  account = db.accounts.row(user.id) else return false
  db.org.employees.rows_with(it => it.email, account.email).has(id)
}

// Anyone may create an account, so being signed in isn't enough to see the company.
pub spec fn belongs(db: State, user: User) -> Bool {
  user.role >= Role.planner.rank() or any id: EmployeeId { has_address_of(db, user, id) }
}

pub fn planner(_: Staff) -> Viewer { Viewer { employee: none, is_planner: true } }

// This is the only way to read a move. One that the viewer may not see is the same as none.
pub fn find_with_briefing(db: State, viewer: Viewer, id: EmployeeId) -> Move? {
  claim if result is some(found) and not viewer.is_planner {
    found.sent_at is not none and viewer.employee == found.proposal.manager
  }

  stored = try db.moves.get(id)
  saved = try stored.read(private_rows.read_as(moves.owner))
  if not viewer.is_planner and not saved.is_sent_to(viewer.employee) { return none }
  saved
}

// The same move without its marks and excuses, as the page is given it.
pub fn find_pending(db: State, viewer: Viewer, id: EmployeeId) -> Pending? {
  claim if result is some(found) and not viewer.is_planner {
    found.sent_at is not none and viewer.employee == found.proposal.manager
  }

  saved = try find_with_briefing(db, viewer, id)
  Pending { id, proposal: saved.proposal, sent_at: saved.sent_at }
}

// For a move that the viewer has already been given.
pub fn briefing_of(db: State, viewer: Viewer, move: Pending) -> Briefing {
  find_with_briefing(db, viewer, move.id)?.briefing else panic("they may see that move")
}

// Like `find_pending`, but refuses the call if there's none.
pub fn pending_or_fail(db: State, viewer: Viewer, id: EmployeeId) -> Pending {
  find_pending(db, viewer, id)
    else fail calls.not_found("That move has been confirmed or taken back.")
}

// Fails unless the move is still as the viewer's screen showed it.
pub fn move_as_seen(db: State, viewer: Viewer, seen: Seen<Pending>) -> Pending {
  saved = pending_or_fail(db, viewer, seen.value.id)
  seen.check_unchanged(saved)
  saved
}

pub fn all_moves(db: State, viewer: Viewer) -> List<Pending> {
  db.moves.all().keys().filter_map(id => find_pending(db, viewer, id))
}

// The move of person `id`, if it has been sent to this manager.
pub spec fn saved_for(plan: Moves, manager: EmployeeId?, id: EmployeeId) -> Move? {
  stored = try plan.row(id)
  saved = try stored.read(private_rows.read_as(moves.owner))
  if saved.sent_at is none or manager != saved.proposal.manager { return none }
  saved
}

// The same, without its briefing.
pub spec fn sent_to(plan: Moves, manager: EmployeeId?, id: EmployeeId) -> Pending? {
  saved = try saved_for(plan, manager, id)
  Pending { id, proposal: saved.proposal, sent_at: saved.sent_at }
}

// A planner who is also a manager can see their drafts, but doesn't deliver those.
pub fn moves_to_deliver(db: State, viewer: Viewer) -> List<Pending> {
  // These leave only one possible list, so not even its order can depend on another move.
  claim every found in result {
    identical(sent_to(db.moves, viewer.employee, found.id), some(found))
  }

  claim every id: EmployeeId {
    if sent_to(db.moves, viewer.employee, id) is not none {
      any found in result { found.id == id }
    }
  }

  claim result.strictly_sorted((a, b) => a.id < b.id)

  manager = viewer.employee else return []
  assigned = db.moves.all_with_key(it => it.manager, manager).keys()
  var sent = List<Pending>()
  for at, id in assigned {
    invariant every found in sent { identical(sent_to(db.moves, manager, found.id), some(found)) }
    invariant every found in sent {
      every i in at..assigned.size { found.id < assigned[i] }
    }

    invariant every i in 0..at {
      if sent_to(db.moves, manager, assigned[i]) is not none {
        any found in sent { found.id == assigned[i] }
      }
    }

    invariant sent.strictly_sorted((a, b) => a.id < b.id)

    if find_pending(db, viewer, id) is some(found) and found.sent_at is not none {
      sent.push(found)
    }
  }

  sent
}

// Whom this person is to report to, if they have an unconfirmed move.
pub spec fn new_boss_of(plan: Moves, id: EmployeeId) -> EmployeeId? {
  stored = try plan.row(id)
  stored.read(private_rows.read_as(moves.owner))?.proposal.new_boss
}

// The new boss in each move that the viewer may see.
pub fn visible_plan(db: State, viewer: Viewer) -> NewBosses {
  claim every id, boss in result { new_boss_of(db.moves, id) == boss }

  waves.new_bosses(
    if viewer.is_planner { all_moves(db, viewer) } else { moves_to_deliver(db, viewer) }
  )
}

// What that manager has been sent, for a planner to see. `moves_to_deliver` is proved to list just
// those, but only for the viewer's own place on the chart. So the planner stands in the manager's
// place, which shows them nothing that `Staff` couldn't already read.
pub fn moves_sent_to(db: State, _: Staff, manager: EmployeeId) -> List<Pending> {
  moves_to_deliver(db, Viewer { employee: manager, is_planner: true })
}

pub fn move_to_deliver(db: State, viewer: Viewer, seen: Seen<Pending>) -> Pending {
  saved = move_as_seen(db, viewer, seen)
  if saved.sent_at is none or viewer.employee != saved.proposal.manager {
    fail calls.forbidden("Only the manager that a move was sent to can deliver it.")
  }

  saved
}
