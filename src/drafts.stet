// How a planner drafts moves.
import calls { Edit, Seen }
import server/backend { Staff }
import ../share/news { News }
import ./access
import ./briefing { Briefing }
import ./moves { Move, Pending, Proposal }
import ./org { EmployeeId, Org }
import ./state { State }

pub data NewMove { id: EmployeeId, proposal: Proposal }

export mutation add(_: Staff, edit db: State, move: NewMove) {
  claim identical(db.org, old db.org)

  NewMove { id, proposal } = move
  if db.moves.has(id) {
    fail calls.invalid("{db.org.name_of(id)} already has a move in the plan.")
  }

  check_proposal(db.org, id, proposal)
  db.moves.insert(id, Move { proposal }.sealed())
}

// Here and in `discard`, `warned_of` is how many people the planner was told have heard.
export mutation revise(
  staff: Staff,
  edit db: State,
  id: EmployeeId,
  change: Edit<Proposal>,
  warned_of: Int = 0,
) -> Proposal {
  claim identical(db.org, old db.org)

  viewer = access.planner(staff)
  saved = access.pending_or_fail(db, viewer, id)
  if saved.sent_at is not none {
    fail calls.invalid("That move has been sent to its manager. Take it back before you change it.")
  }

  proposal = change.over(saved.proposal)
  check_proposal(db.org, id, proposal)
  var so_far = access.briefing_of(db, viewer, saved)
  if News(proposal.new_boss, proposal.new_title)
      != News(saved.proposal.new_boss, saved.proposal.new_title) {
    check_warned(so_far, warned_of)
    so_far.told.clear()
  }

  db.moves.put(id, Move { proposal, briefing: so_far }.sealed())
  proposal
}

export mutation discard(staff: Staff, edit db: State, seen: Seen<Pending>, warned_of: Int = 0) {
  claim identical(db.org, old db.org)

  viewer = access.planner(staff)
  move = access.move_as_seen(db, viewer, seen)
  check_warned(access.briefing_of(db, viewer, move), warned_of)
  db.moves.remove(move.id)
}

// A draft that was sent, marked and taken back looks just as it did, so a Seen would miss this.
fn check_warned(so_far: Briefing, warned_of: Int) {
  heard = so_far.told.size
  if heard != warned_of {
    fail calls.invalid(
      "By now, {heard.with_noun("person has", "people have")} heard of this move. Please check it and try again."
    )
  }
}

// A move that would make a loop is allowed here, since the planner's next one may undo the loop.
pub fn check_proposal(org: Org, id: EmployeeId, proposal: Proposal) {
  Proposal { new_boss, manager, .. } = proposal
  (name, boss_name, manager_name) = (org.name_of(id), org.name_of(new_boss), org.name_of(manager))
  boss = org.get(id).boss else fail calls.invalid("{name} is at the top, and can't be moved.")
  if new_boss == id { fail calls.invalid("Nobody can report to themselves.") }
  if new_boss == boss { fail calls.invalid("{name} already reports to {boss_name}.") }
  if manager == id { fail calls.invalid("{name} can't deliver their own move.") }
  if manager != new_boss and not org.has_reports(manager) {
    fail calls.invalid("{manager_name} isn't a manager.")
  }
}
