// Proves that these replies don't depend on a move that their caller may not see. Nothing calls
// this. Add each new export here, unless it takes `Staff` or is for signing in.
import calls { CallError, Seen }
import error
import server/backend { Now, User }
import ./access { saved_for }
import ./account
import ./announcements
import ./chart
import ./conversations
import ./moves { Moves, Pending }
import ./org { EmployeeId }
import ./roles
import ./state { State }

type Outcome<T> = replied(T) | refused(CallError) | failed(error.Error)

fn outcome<T>(ask: fn() -> T fails CallError | error.Error) -> Outcome<T> {
  reply = ask() catch failure {
    return match failure {
      CallError(refusal) => :refused(refusal)
      error.Error(problem) => :failed(problem)
    }
  }

  :replied(reply)
}

// Swapping the whole plan for any other changes no card, head count, announcement or refusal, and
// nothing that an account is told about itself.
pub fn plan_makes_no_difference(
  user: User,
  edit db: State,
  take other_plan: Moves,
) -> ProofOnly<Bool> fails nothing {
  claim result

  cards = outcome(() => chart.show(user, db))
  changes = outcome(() => announcements.newest_first(user, db))
  me = outcome(() => account.me(user, db))
  db.moves = other_plan
  proof_only(
    identical(cards, outcome(() => chart.show(user, db)))
      and identical(changes, outcome(() => announcements.newest_first(user, db)))
      and identical(me, outcome(() => account.me(user, db)))
  )
}

// The user isn't a planner, and has been sent the same moves in both plans, with the same marks and
// excuses. Anything else may differ.
spec fn is_hidden_from(user: User, db: State, other_plan: Moves) -> Bool {
  manager = db.employee_of(user.id)
  not roles.is_planner(user.role) and every id: EmployeeId {
    identical(saved_for(db.moves, manager, id), saved_for(other_plan, manager, id))
  }
}

pub fn hidden_moves_change_no_conversation(
  user: User,
  edit db: State,
  take other_plan: Moves,
) -> ProofOnly<Bool> fails nothing {
  proved require is_hidden_from(user, db, other_plan)
  claim result

  listed = outcome(() => conversations.mine(user, db))
  sent = outcome(() => access.moves_to_deliver(db, access.viewer(db, user)))
  db.moves = other_plan
  other_listed = outcome(() => conversations.mine(user, db))
  other_sent = outcome(() => access.moves_to_deliver(db, access.viewer(db, user)))
  if sent is :replied(first) and other_sent is :replied(second) {
    proof same_members_sorted(first, second, (a, b) => a.id < b.id)
  }

  proof_only(identical(listed, other_listed))
}

// A right guess at a hidden move is refused just as a wrong one is, and a real confirmation
// publishes the same chart and announcement whatever else is planned.
pub fn hidden_moves_change_no_confirmation(
  user: User,
  now: Now,
  edit db: State,
  take other_plan: Moves,
  guess: Seen<Pending>,
) -> ProofOnly<Bool> fails nothing {
  proved require is_hidden_from(user, db, other_plan)
  claim result

  var other_db = copy db

  // allow(lost-edit): this copy is only there to be compared.
  other_db.moves = other_plan
  found = outcome(() => access.move_to_deliver(db, access.viewer(db, user), guess))
  other_found =
    outcome(() => access.move_to_deliver(other_db, access.viewer(other_db, user), guess))
  prove identical(found, other_found)
  prove identical(
    saved_for(db.moves, db.employee_of(user.id), guess.value.id),
    saved_for(other_db.moves, db.employee_of(user.id), guess.value.id),
  )

  reply = outcome(() => conversations.confirm(user, now, edit db, guess))
  other_reply = outcome(() => conversations.confirm(user, now, edit other_db, guess))
  proof_only(
    identical(reply, other_reply)
      and identical(db.org, other_db.org)
      and identical(db.announcements, other_db.announcements)
  )
}

spec fn differ_only_in_hidden_moves(user: User, db: State, other_db: State) -> Bool {
  identical(db.accounts, other_db.accounts)
    and identical(db.org, other_db.org)
    and is_hidden_from(user, db, other_db.moves)
}

// A mark gets the same answer whatever else is planned, and leaves the caller the same marks.
pub fn hidden_moves_change_no_mark(
  user: User,
  edit db: State,
  edit other_db: State,
  guess: Seen<Pending>,
  people: Seen<List<EmployeeId>>,
) -> ProofOnly<Bool> fails nothing {
  proved require differ_only_in_hidden_moves(user, db, other_db)
  claim result and differ_only_in_hidden_moves(user, db, other_db)

  proof maps_go_by_entries()
  reply = outcome(() => conversations.mark(user, edit db, guess, people))
  other_reply = outcome(() => conversations.mark(user, edit other_db, guess, people))
  proof_only(identical(reply, other_reply))
}

pub fn hidden_moves_change_no_undo(
  user: User,
  edit db: State,
  edit other_db: State,
  guess: Seen<Pending>,
  person: EmployeeId,
) -> ProofOnly<Bool> fails nothing {
  proved require differ_only_in_hidden_moves(user, db, other_db)
  claim result and differ_only_in_hidden_moves(user, db, other_db)

  proof maps_go_by_entries()
  reply = outcome(() => conversations.undo_mark(user, edit db, guess, person))
  other_reply = outcome(() => conversations.undo_mark(user, edit other_db, guess, person))
  proof_only(identical(reply, other_reply))
}
