// The tests behind the store's rules, which state.stet names. Each compares the State before a
// change with the State after it.
import server/private_rows { Reader }
import ./moves { Move, Moves, Proposal }
import ./org { Employee, EmployeeId }
import ./state { Announcement, State }

// Whether this change is `caller` confirming the move of person `id`: it had been sent to them,
// it's gone from the plan, and the chart has just what it said.
fn is_confirmed(
  before: State,
  after: State,
  reader: Reader,
  caller: EmployeeId?,
  id: EmployeeId,
) -> Bool {
  stored = before.moves.get(id) else return false
  move = stored.read(reader) else return false
  var expected = before.org.employees.get(id) else return false
  expected.boss = move.proposal.new_boss
  if not move.proposal.new_title.is_blank() { expected.profile.title = move.proposal.new_title }

  move.sent_at is not none
    and caller == move.proposal.manager
    and not after.moves.has(id)
    and after.org.employees.get(id) == expected
}

// Whatever a planned move would change stays as it is until that move is confirmed.
pub fn moves_wait_for_their_manager(
  before: State,
  after: State,
  reader: Reader,
  caller: EmployeeId?,
) -> Bool {
  after.org.employees.all_changes(before.org.employees, (id, was, now) => {
    (some(earlier), some(later)) = (was, now) else return true
    stored = before.moves.get(id) else return true
    has_new_title = stored.read(reader) is some(move) and not move.proposal.new_title.is_blank()
    keeps_title = not has_new_title or earlier.profile.title == later.profile.title
    (earlier.boss == later.boss and keeps_title) or is_confirmed(before, after, reader, caller, id)
  })
}

fn changes_address(was: Employee?, now: Employee?) -> Bool {
  was is some(earlier) and now is some(later) and earlier.profile.email != later.profile.email
}

// An account is shown the moves that are sent to the person who has its address.
pub fn sent_moves_keep_their_address(before: State, after: State, reader: Reader) -> Bool {
  after.org.employees.all_changes(before.org.employees, (id, was, now) => {
    not changes_address(was, now)
      or after.moves.all_with_key(it => it.manager, id).keys().all(mover => {
        stored = after.moves.get(mover) else return true
        not (stored.read(reader) is some(move) and move.is_sent_to(id))
      })
  })
}

// Whether this change corrects only people who get a new address, and all that it does to the plan
// is to take back moves that were sent to them, with their words and briefings intact.
pub fn only_corrects_addresses(before: State, after: State, reader: Reader) -> Bool {
  (was_chart, chart) = (before.org.employees, after.org.employees)
  chart.all_changes(was_chart, (_, was, now) => changes_address(was, now))
    and after.moves.all_changes(before.moves, (_, was, now) => {
      (some(earlier), some(later)) = (was, now) else return false
      Move { proposal, briefing, .. } = earlier.read(reader) else return false
      later == Move { proposal, briefing }.sealed()
        and changes_address(was_chart.get(proposal.manager), chart.get(proposal.manager))
    })
}

// Drafting, revising, sending, taking back or discarding a move mustn't show any part of it, such
// as its title.
pub fn planning_leaves_the_chart_alone(
  before: State,
  after: State,
  reader: Reader,
  caller: EmployeeId?,
) -> Bool {
  keeps_plan = after.moves.all_changes(before.moves, (_, _, _) => false)
  keeps_plan
    or after.org.employees.all_changes(
      before.org.employees,
      (id, _, _) => is_confirmed(before, after, reader, caller, id),
    )
}

pub fn only_confirms(before: State, after: State, reader: Reader, caller: EmployeeId?) -> Bool {
  after.org.employees.all_changes(
    before.org.employees,
    (id, _, _) => is_confirmed(before, after, reader, caller, id),
  )
    and after.moves.all_changes(
      before.moves,
      (id, _, _) => is_confirmed(before, after, reader, caller, id),
    )
}

// Whether all that this change does is to mark or unmark people in moves that were sent to
// `caller`.
pub fn only_marks(before: State, after: State, reader: Reader, caller: EmployeeId?) -> Bool {
  after.org.employees.all_changes(before.org.employees, (_, _, _) => false)
    and after.moves.all_changes(before.moves, (_, was, now) => {
      (some(earlier), some(later)) = (was?.read(reader), now?.read(reader)) else return false
      earlier.is_sent_to(caller)
        and later.proposal == earlier.proposal
        and later.sent_at == earlier.sent_at
        and later.briefing.excused == earlier.briefing.excused
    })
}

// This looks up the line from every person, and so shares no code with the list that a manager is
// given, which is found from the top down.
pub fn teams_hear_first(before: State, after: State, reader: Reader) -> Bool {
  after.org.employees.all_changes(before.org.employees, (mover, was, now) => {
    (some(earlier), some(later)) = (was, now) else return true
    stored = before.moves.get(mover) else return true
    Move { proposal, briefing, .. } = stored.read(reader) else return true
    if earlier.boss == later.boss or not proposal.tells_team { return true }
    before.org.employees.all().keys().all(id => {
      id == mover
        or id == proposal.manager
        or briefing.told.has(id)
        or briefing.excused.has(id)
        or not before.org.is_within(id, mover)
    })
  })
}

// New news leaves no marks, and otherwise only the manager that a move is sent to changes them.
// This doesn't use share/news.stet, which decides it for a real revision.
pub fn marks_follow_the_news(
  before: State,
  after: State,
  reader: Reader,
  caller: EmployeeId?,
) -> Bool {
  after.moves.all_changes(before.moves, (_, was, now) => {
    later = now?.read(reader) else return true
    earlier = was?.read(reader) else return later.briefing.told.is_empty()
    if earlier.proposal.new_boss != later.proposal.new_boss
        or earlier.proposal.new_title.trim() != later.proposal.new_title.trim() {
      return later.briefing.told.is_empty()
    }

    later.briefing.told == earlier.briefing.told or earlier.is_sent_to(caller)
  })
}

// The mover's mark has to have been saved already, and has to stay for as long as any other does.
pub fn leaders_hear_first(before: State, after: State, reader: Reader) -> Bool {
  after.moves.all_changes(before.moves, (mover, was, now) => {
    told = now?.read(reader)?.briefing.told else return true
    earlier = was?.read(reader)?.briefing.told else return told.is_empty()
    if told == earlier or told.is_empty() { return true }
    told.has(mover) and (earlier.has(mover) or told.all(id => id == mover or earlier.has(id)))
  })
}

// Whether these are the words for that person's planned move, by the chart as it stood. This
// doesn't use briefs.stet, which words the real announcement.
fn describes_move(announcement: Announcement, before: State, reader: Reader) -> Bool {
  Announcement { employee, name, from, to, new_title, told_by, at: _ } = announcement
  stored = before.moves.get(employee) else return false
  move = stored.read(reader) else return false
  mover = before.org.employees.get(employee) else return false
  old_boss = mover.boss else return false

  name == mover.profile.name
    and from.is_under(before.org, old_boss)
    and to.is_under(before.org, move.proposal.new_boss)
    and new_title == move.proposal.new_title.trim()
    and told_by == before.org.employees.get(move.proposal.manager)?.profile.name
}

pub fn announcements_are_confirmed(
  before: State,
  after: State,
  reader: Reader,
  caller: EmployeeId?,
  time: Moment,
) -> Bool {
  after.announcements.all_changes(before.announcements, (number, was, now) => {
    was is none
      and number == before.announcements.size() + 1
      and now is some(added)
      and is_confirmed(before, after, reader, caller, added.employee)
      and describes_move(added, before, reader)
      and added.at == time
  })
}

pub fn confirmations_are_announced(
  before: State,
  after: State,
  reader: Reader,
  caller: EmployeeId?,
) -> Bool {
  next = before.announcements.size() + 1
  after.org.employees.all_changes(before.org.employees, (id, _, _) => {
    not is_confirmed(before, after, reader, caller, id)
      or (not before.announcements.has(next) and after.announcements.get(next)?.employee == id)
  })
}

pub fn is_blank(db: State) -> Bool {
  db.org.employees.size() == 0 and db.moves.size() == 0 and db.announcements.size() == 0
}

pub fn nobody_delivers_their_own(before: State, after: State, reader: Reader) -> Bool {
  after.moves.all_changes(before.moves, (id, _, now) => {
    stored = now else return true
    stored.read(reader) is some(move) and move.proposal.manager != id
  })
}

// For loops that plan several moves. Each has the marks that it had, or is new and has none.
pub spec fn keeps_marks(before: Moves, after: Moves) -> Bool {
  every id: EmployeeId {
    identical(after.row(id), before.row(id)) or has_same_marks(before, after, id)
  }
}

pub spec fn has_same_marks(before: Moves, after: Moves, id: EmployeeId) -> Bool {
  reader = private_rows.read_as(moves.owner)
  later = after.row(id)?.read(reader) else return false
  earlier = before.row(id)?.read(reader) else return later.briefing.told.is_empty()
  identical(later.proposal, earlier.proposal) and identical(later.briefing, earlier.briefing)
}

pub spec fn stays_assigned_to_others(before: Moves, after: Moves) -> Bool {
  not is_assigned_to_others(before) or is_assigned_to_others(after)
}

spec fn is_assigned_to_others(plan: Moves) -> Bool {
  every id: EmployeeId {
    plan.row(id)?.read(private_rows.read_as(moves.owner))?.proposal.manager != id
  }
}

pub fn moves_name_real_people(before: State, after: State, reader: Reader) -> Bool {
  employees = after.org.employees
  new_moves_do = after.moves.all_changes(before.moves, (id, _, now) => {
    stored = now else return true
    Proposal { new_boss, manager, .. } = (stored.read(reader) else return false).proposal
    employees.has(id) and employees.has(new_boss) and employees.has(manager)
  })

  new_moves_do and employees.all_changes(before.org.employees, (id, _, now) => {
    now is not none or not moves.involve(after.moves, id)
  })
}
