// A made-up company and plan, for trying the app.
import calls
import server/backend { Staff }
import ./drafts
import ./moves { Move, Proposal }
import ./org { EmployeeId, Org }
import ./roster
import ./rules
import ./state { State }

const people: Str = embed "sample.csv"

// Each has who moves, their new boss, who tells them, any new title, and the talking points.
const plan: [(Str, Str, Str, Str, Str)] = [
  (
    "kenji",
    "priya",
    "daniel",
    "",
    "Data joins Product, to be closer to the roadmap. The team stays together.",
  ),
  ("carmen", "ingrid", "walter", "Director of Customer Experience", "This is a promotion."),
  ("jonah", "sofia", "marcus", "Mobile Engineer", "He asked for this at his last review."),
  ("elliot", "zoe", "hugo", "", "All designers will be in one team."),
  (
    "victor",
    "carmen",
    "walter",
    "",
    "Support joins Customer Success. His team and pay don't change.",
  ),
  ("yara", "kenji", "grace", "Data Analyst", "She keeps the sales forecast."),
  ("omar", "kenji", "marcus", "Senior Data Engineer", ""),
  ("tessa", "victor", "marcus", "Escalations Engineer", "She hands over her on-call shifts first."),
]

export query is_loaded(_: Staff, db: State) -> Bool { db.is_sample }

export mutation load(_: Staff, edit db: State) {
  if db.org.employees.size() > 0 {
    fail calls.invalid("The sample can only go in an empty chart.")
  }

  db.is_sample = true
  _ = roster.add_all(edit db.org, people)
  for (mover, new_boss, manager, new_title, talking_points) in plan {
    invariant rules.stays_assigned_to_others(old db.moves, db.moves)
    invariant rules.keeps_marks(old db.moves, db.moves)

    proposal = Proposal {
      new_boss: id_of(db.org, new_boss),
      manager: id_of(db.org, manager),
      new_title,
      talking_points,
      tells_team: true,
    }

    id = id_of(db.org, mover)
    drafts.check_proposal(db.org, id, proposal)
    db.moves.insert(id, Move { proposal }.sealed())
  }
}

fn id_of(org: Org, first_name: Str) -> EmployeeId {
  org.with_email("{first_name}@example.com") else panic("they're in sample.csv")
}

export mutation remove(_: Staff, edit db: State) {
  if not db.is_sample { fail calls.invalid("The sample has already been removed.") }
  clear(edit db)
}

// This also removes whatever has been added to the sample. Accounts stay.
pub fn clear(edit db: State) {
  db.is_sample = false
  db.org.clear()
  db.moves.clear()
  db.announcements.clear()
}
