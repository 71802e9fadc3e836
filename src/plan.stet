// The whole plan, as a planner sees it.
import server/backend { Now, Staff }
import ../share/lockouts { AccountProblem }
import ./access
import ./briefing { Briefing, Member, Progress }
import ./briefs { Brief }
import ./chart { Card }
import ./org { EmployeeId, Org }
import ./other_news
import ./sending
import ./state { database, State }
import ./waves { NewBosses }

// This has a waves.Timing, with names for its ids. A move that leads into a loop has no wave.
pub data PlannedMove {
  brief: Brief,
  wave: Int? = none,
  follows: Text? = none,
  waits_for: List<Text> = [],
  looped: List<Text> = [],
  is_on_hold: Bool,  // confirming it today would make a loop
  obstacle: Text?,   // why the plan keeps it from being sent
  manager_has_address: Bool,
  manager_is_untold: Bool = false,  // of a move of their own
  progress: Progress,
}

pub data Overview { moves: List<PlannedMove>, announced: Int }

// Within a wave, the people with the largest teams come first.
export query overview(staff: Staff, db: State) -> Overview {
  viewer = access.planner(staff)
  pending = access.all_moves(db, viewer)
  plan = waves.new_bosses(pending)
  described =
    briefs.describe(db.org, pending).sorted_by(brief => (-brief.followers, brief.name[..]))
  Overview {
    moves: described.map(brief => {
      manager = brief.move.proposal.manager
      PlannedMove {
        ..place_in_plan(db.org, plan, brief, access.briefing_of(db, viewer, brief.move)),
        manager_is_untold: access.find_with_briefing(db, viewer, manager) is some(own)
          and not own.briefing.told.has(manager),
      }
    }),
    announced: db.announcements.size(),
  }
}

fn place_in_plan(org: Org, plan: NewBosses, brief: Brief, so_far: Briefing) -> PlannedMove {
  var planned = PlannedMove {
    brief,
    is_on_hold: brief.move.is_on_hold(org),
    obstacle: sending.obstacle(org, plan, brief.move),
    manager_has_address: org.get(brief.move.proposal.manager).profile.email is not none,
    progress: so_far.progress(org, brief.move),
  }

  match waves.timing(org, plan, brief.move.id) {
    :looped(people) => planned.looped = people.map(id => org.name_of(id))
    :scheduled(turn) => {
      planned.wave = turn.wave
      planned.follows = turn.follows.map(id => org.name_of(id))
      planned.waits_for = turn.waits_for.map(id => org.name_of(id))
    }
  }

  planned
}

// Who's who on one move's team. The overview leaves this out, since teams can be large and overlap.
export query team(staff: Staff, db: State, id: EmployeeId) -> List<Member> {
  claim if succeeds {
    every member in result {
      other_news.has_true_note(member, db.org, person => access.new_boss_of(db.moves, person))
    }
  }

  viewer = access.planner(staff)

  // A card can still be asking as its move is confirmed.
  move = access.find_pending(db, viewer, id) else return []
  access.briefing_of(db, viewer, move).members(db.org, move, access.visible_plan(db, viewer))
}

// A query that reads the accounts can't take `db`, and so is run every 2 seconds. That's why these
// aren't in the overview.
export query account_problems(_: Staff, now: Now) -> Map<EmployeeId, AccountProblem> {
  sending.account_problems(database.state(), database.members(), now)
}

// `left_out` counts the moves that lead into a loop, and so can't be drawn.
pub data Outcome { cards: List<Card>, left_out: Int }

export query outcome(staff: Staff, db: State) -> Outcome {
  pending = access.all_moves(db, access.planner(staff))
  in_order = waves.in_order(db.org, pending)
  var planned = copy db.org

  // allow(lost-edit): this is a preview, and has to leave the real chart alone.
  for move in in_order { move.apply_to(edit planned) }
  Outcome { cards: chart.cards_of(planned), left_out: pending.size - in_order.size }
}
