// The moves that a manager has been sent to deliver.
import calls { Seen }
import server/backend { Now, User }
import server/private_rows
import ./access
import ./briefing { Member }
import ./briefs { Brief }
import ./moves { Pending }
import ./org { EmployeeId }
import ./other_news
import ./rules
import ./state { Announcement, State }
import ./teams
import ./tree

// `is_on_hold` says that confirming would make a loop. It comes from the chart that everyone sees,
// and a manager is never told a wave, since that would count other people's moves.
pub data Conversation { brief: Brief, is_on_hold: Bool, is_mover_told: Bool, team: List<Member> }

// The move is in the plan just like this, and was sent to the person who has the user's address.
spec fn is_theirs_to_deliver(db: State, user: User, move: Pending) -> Bool {
  access.has_address_of(db, user, move.proposal.manager)
    and access.sent_to(db.moves, move.proposal.manager, move.id) == move
}

// Everyone below the mover, at any depth, is the manager who delivers it, or is told or excused.
spec fn has_team_heard(db: State, move: Pending) -> Bool {
  saved = access.saved_for(db.moves, move.proposal.manager, move.id) else return false
  every id: EmployeeId {
    if id != move.id and tree.is_within(db.org.employees, id, move.id) {
      id == move.proposal.manager or saved.briefing.told.has(id) or saved.briefing.excused.has(id)
    }
  }
}

export query mine(user: User, db: State) -> List<Conversation> {
  claim if succeeds {
    every i in 0..result.size { is_theirs_to_deliver(db, user, result[i].brief.move) }
  }

  claim if succeeds {
    every card in result {
      every member in card.team {
        other_news.has_true_note(member, db.org, id => access.new_boss_of(db.moves, id))
      }
    }
  }

  viewer = access.viewer(db, user)
  sent = access.moves_to_deliver(db, viewer)
  if sent.is_empty() { return [] }  // Every screen asks, so this spares a planner the whole plan.
  plan = access.visible_plan(db, viewer)
  briefs.describe(db.org, sent).map(brief => {
    so_far = access.briefing_of(db, viewer, brief.move)
    Conversation {
      brief,
      is_on_hold: brief.move.is_on_hold(db.org),
      is_mover_told: so_far.told.has(brief.move.id),
      team: so_far.members(db.org, brief.move, plan),
    }
  })
}

spec fn changes_only_marks(before: State, after: State, user: User) -> Bool {
  rules.only_marks(before, after, private_rows.read_as(moves.owner), before.employee_of(user.id))
}

spec fn is_marked(db: State, move: Pending, id: EmployeeId) -> Bool {
  access.saved_for(db.moves, move.proposal.manager, move.id) is some(saved)
    and saved.briefing.told.has(id)
}

// The manager says that they've told these people, who are either the mover alone or some of the
// team. Their screen names each one, so nobody who has joined since is marked with the rest.
export mutation mark(
  user: User,
  edit db: State,
  seen: Seen<Pending>,
  people: Seen<List<EmployeeId>>,
) {
  claim identical(db.org, old db.org)
  claim if succeeds { is_theirs_to_deliver(old db, user, seen.value) }
  claim if succeeds { changes_only_marks(old db, db, user) }
  claim if succeeds {
    not tree.is_within(db.org.employees, seen.value.proposal.new_boss, seen.value.id)
  }

  claim every id: EmployeeId {
    if is_marked(db, seen.value, id) { is_marked(old db, seen.value, id) or people.value.has(id) }
  }

  viewer = access.viewer(db, user)
  move = access.move_to_deliver(db, viewer, seen)
  name = db.org.name_of(move.id)
  if not move.proposal.tells_team {
    fail calls.invalid("{name}'s move doesn't tell their team first.")
  }

  if move.is_on_hold(db.org) {
    fail calls.invalid("{name}'s move is on hold, so don't tell anyone yet.")
  }

  var so_far = access.briefing_of(db, viewer, move)
  if people.value == [move.id] {
    so_far.told.add(move.id)
  } else {
    if not so_far.told.has(move.id) { fail calls.invalid("Tell {name} before their team.") }
    team = Set.of(briefing.team_of(db.org, move))
    members = people.value.filter(id => team.has(id))
    if members.is_empty() { fail calls.invalid("They aren't on {name}'s team.") }
    so_far.told.extend(members)
  }

  db.moves.put(move.id, move.sealed(so_far))
}

// Undoing the mover's mark undoes them all.
export mutation undo_mark(user: User, edit db: State, seen: Seen<Pending>, person: EmployeeId) {
  claim identical(db.org, old db.org)
  claim if succeeds { is_theirs_to_deliver(old db, user, seen.value) }
  claim if succeeds { changes_only_marks(old db, db, user) }

  viewer = access.viewer(db, user)
  move = access.move_to_deliver(db, viewer, seen)
  var so_far = access.briefing_of(db, viewer, move)
  so_far.told.swap_remove(person)
  if not so_far.told.has(move.id) { so_far.told.clear() }
  db.moves.put(move.id, move.sealed(so_far))
}

// The manager says that they've told this person, and the move goes on the chart for all to see.
export mutation confirm(user: User, now: Now, edit db: State, seen: Seen<Pending>) {
  // What's confirmed is the move that was on their screen.
  claim if succeeds { is_theirs_to_deliver(old db, user, seen.value) }
  claim if succeeds {
    db.org.employees.row(seen.value.id)?.boss == seen.value.proposal.new_boss
  }

  claim if succeeds and seen.value.proposal.tells_team { has_team_heard(old db, seen.value) }
  claim if succeeds { db.announcements.size() == (old db).announcements.size() + 1 }

  viewer = access.viewer(db, user)
  move = access.move_to_deliver(db, viewer, seen)
  Brief { name, from, to, manager, .. } =
    briefs.describe_one(db.org, teams.head_counts(db.org), move)
  if move.is_on_hold(db.org) {
    fail calls.invalid(
      "{to.boss} is under {name} on the chart, so this move would make a reporting loop. It has to wait."
    )
  }

  so_far = access.briefing_of(db, viewer, move)
  left = briefing.team_of(db.org, move).count(id => so_far.standing_of(id) is :left)
  if left > 0 {
    fail calls.invalid(
      "{name}'s team has to hear first, and {left.with_noun("person is", "people are")} left to tell."
    )
  }

  prove if move.proposal.tells_team { has_team_heard(db, move) }
  move.apply_to(edit db.org)
  db.moves.remove(move.id)
  announcement = Announcement {
    employee: move.id,
    name,
    from,
    to,
    new_title: move.proposal.new_title.trim(),
    told_by: manager,
    at: now,
  }

  db.announcements.insert(db.announcements.size() + 1, announcement)
}
