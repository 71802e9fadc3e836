// How a planner drafts moves.
import calls { Edit, Seen }
import server/backend { Staff }
import ./access
import ./moves { Move, Pending, Proposal }
import ./org { EmployeeId, Org }
import ./state { State }

pub data NewMove { id: EmployeeId, proposal: Proposal }

export mutation add(_: Staff, edit db: State, move: NewMove) {
  claim identical(db.org, old db.org)

  NewMove { id, proposal } = move
  if db.moves.has(id) {
    fail calls.invalid("{db.org.name_of(id)} already has a move in the plan.")
  }

  check_proposal(db.org, id, proposal)
  db.moves.insert(id, Move { proposal }.sealed())
}

export mutation revise(
  staff: Staff,
  edit db: State,
  id: EmployeeId,
  change: Edit<Proposal>,
) -> Proposal {
  claim identical(db.org, old db.org)

  saved = access.move(db, access.planner(staff), id)
  if saved.sent_at is not none {
    fail calls.invalid("That move has been sent to its manager. Take it back before you change it.")
  }

  proposal = change.over(saved.proposal)
  check_proposal(db.org, id, proposal)
  db.moves.put(id, Move { proposal }.sealed())
  proposal
}

export mutation discard(staff: Staff, edit db: State, seen: Seen<Pending>) {
  claim identical(db.org, old db.org)

  _ = access.move_as_seen(db, access.planner(staff), seen)
  db.moves.remove(seen.value.id)
}

// A move that would make a loop is allowed here, since the planner's next one may undo the loop.
pub fn check_proposal(org: Org, id: EmployeeId, proposal: Proposal) {
  Proposal { new_boss, manager, .. } = proposal
  (name, boss_name, manager_name) = (org.name_of(id), org.name_of(new_boss), org.name_of(manager))
  boss = org.get(id).boss else fail calls.invalid("{name} is at the top, and can't be moved.")
  if new_boss == id { fail calls.invalid("Nobody can report to themselves.") }
  if new_boss == boss { fail calls.invalid("{name} already reports to {boss_name}.") }
  if manager == id { fail calls.invalid("{name} can't deliver their own move.") }
  if manager != new_boss and not org.has_reports(manager) {
    fail calls.invalid("{manager_name} isn't a manager.")
  }
}
