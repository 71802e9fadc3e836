// How a planner lets a move go ahead without someone on its team, such as a person on leave.
import calls { Seen }
import server/backend { Staff }
import ./access
import ./briefing
import ./moves { Pending }
import ./org { EmployeeId }
import ./state { State }

export mutation add(staff: Staff, edit db: State, seen: Seen<Pending>, person: EmployeeId) {
  claim identical(db.org, old db.org)

  viewer = access.planner(staff)
  move = access.move_as_seen(db, viewer, seen)
  name = db.org.name_of(move.id)
  if person == move.id {
    fail calls.invalid("{name} is the one who moves, and can't be excused.")
  }

  if not briefing.team_of(db.org, move).has(person) {
    fail calls.invalid("They aren't on {name}'s team.")
  }

  var so_far = access.briefing_of(db, viewer, move)
  so_far.excused.add(person)
  db.moves.put(move.id, move.sealed(so_far))
}

export mutation withdraw(staff: Staff, edit db: State, seen: Seen<Pending>, person: EmployeeId) {
  claim identical(db.org, old db.org)

  viewer = access.planner(staff)
  move = access.move_as_seen(db, viewer, seen)
  var so_far = access.briefing_of(db, viewer, move)
  so_far.excused.swap_remove(person)
  db.moves.put(move.id, move.sealed(so_far))
}
