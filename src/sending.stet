// How a planner hands moves to their managers, and takes them back.
import calls { Seen }
import server/backend { Staff, Tx }
import server/members { Members }
import ../share/lockouts { AccountProblem }
import ./access
import ./account_admin
import ./manager_mail
import ./moves { Move, Moves, Pending }
import ./org { EmployeeId, Org }
import ./rules
import ./state { State }
import ./waves { NewBosses }

// Sends all of these moves, or none of them.
export mutation send(staff: Staff, edit db: State, edit tx: Tx, seen: Seen<List<Pending>>) {
  claim identical(db.org, old db.org)

  viewer = access.planner(staff)
  chosen = seen.value.map(move => access.pending_or_fail(db, viewer, move.id))
  seen.check_unchanged(chosen)
  plan = waves.new_bosses(access.all_moves(db, viewer))
  problems = account_problems(db, tx.members, tx.now)
  for move in chosen {
    invariant rules.stays_assigned_to_others(old db.moves, db.moves)
    invariant rules.keeps_marks(old db.moves, db.moves)

    if obstacle(db.org, plan, move) is some(reason) { fail calls.invalid(reason) }
    if lockout(db.org, problems, move) is some(reason) { fail calls.invalid(reason) }
    set_sent_at(staff, edit db, move.id, tx.now)
  }

  for manager in Set.of(chosen.map(move => move.proposal.manager)) {
    manager_mail.queue(edit tx, db.org.get(manager).profile)
  }
}

// Two things can keep a move from being sent: an obstacle, which is about its place in the plan,
// and a lockout, which is about its manager. The board asks about both, so it only offers what will
// work.
pub fn obstacle(org: Org, plan: NewBosses, move: Pending) -> Text? {
  name = org.name_of(move.id)
  if move.sent_at is not none { return "{name}'s move has already been sent." }
  :scheduled(turn) =
    waves.timing(org, plan, move.id) else return "{name}'s move leads into a reporting loop."

  // Its manager couldn't confirm it, and could guess from it that the new boss is moving too.
  other = try turn.waits_for.first()
  "{name}'s move must wait for {org.name_of(other)}'s."
}

fn lockout(org: Org, problems: Map<EmployeeId, AccountProblem>, move: Pending) -> Text? {
  manager = org.get(move.proposal.manager).profile
  lockouts.reason(manager.name, manager.email is not none, problems.get(move.proposal.manager))
}

// Everyone on the chart whose account keeps them out.
pub fn account_problems(
  db: State,
  accounts: Members,
  now: Moment,
) -> Map<EmployeeId, AccountProblem> {
  var found = Map<EmployeeId, AccountProblem>()
  for member in accounts.list().items {
    problem = problem_of(db, member, now) else continue
    if db.employee_of(member.id) is some(id) { found[id] = problem }
  }

  found
}

fn problem_of(db: State, member: members.Member, now: Moment) -> AccountProblem? {
  if member.disabled { return :disabled }
  if account_admin.invitation_has_expired(db, member, now) { :invitation_expired } else { none }
}

export mutation take_back(staff: Staff, edit db: State, seen: Seen<Pending>) {
  claim identical(db.org, old db.org)

  move = access.move_as_seen(db, access.planner(staff), seen)
  set_sent_at(staff, edit db, move.id, none)
}

// Its words, marks and excuses stay.
fn set_sent_at(staff: Staff, edit db: State, id: EmployeeId, sent_at: Moment?) {
  claim db.moves.differs_only_at(old db.moves, id)
    and rules.has_same_marks(old db.moves, db.moves, id)

  saved = access.find_with_briefing(db, access.planner(staff), id) else panic("it's in the plan")
  db.moves.put(id, Move { ..saved, sent_at }.sealed())
}

// Makes a draft of each move that was sent to this manager.
pub fn take_back_all(staff: Staff, edit db: State, manager: EmployeeId) {
  claim every id: EmployeeId { is_taken_back(old db.moves, db.moves, manager, id) }

  sent = access.moves_sent_to(db, staff, manager)
  for at, move in sent {
    invariant every i in 0..at { is_taken_back(old db.moves, db.moves, manager, sent[i].id) }
    invariant every id: EmployeeId {
      is_taken_back(old db.moves, db.moves, manager, id)
        or identical(db.moves.row(id), (old db.moves).row(id))
    }

    set_sent_at(staff, edit db, move.id, none)
  }
}

// Person `id`'s move is a draft with the same words and briefing if it was sent to that manager,
// and is otherwise as it was.
spec fn is_taken_back(before: Moves, after: Moves, manager: EmployeeId, id: EmployeeId) -> Bool {
  sent = access.saved_for(before, manager, id) else return identical(after.row(id), before.row(id))
  identical(after.row(id), some(Move { ..sent, sent_at: none }.sealed()))
}
