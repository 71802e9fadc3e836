// Who has heard of a move that tells its team first.
import fields
import ./moves { Pending }
import ./org { EmployeeId, Org }
import ./other_news { Note }
import ./tree
import ./waves { NewBosses }

// This keeps people who have left the team, since they have heard, and may come back. `told` has
// the mover too.
pub data Briefing { told: Set<EmployeeId> = Set(), excused: Set<EmployeeId> = Set() }

pub type Standing = left | told | excused

pub fn Briefing.standing_of(self, id: EmployeeId) -> Standing {
  if @told.has(id) { :told } else if @excused.has(id) { :excused } else { :left }
}

// Everyone who should hear before this move goes public, each after their own boss. It goes by
// today's chart alone, so no other move can show in it.
pub fn team_of(org: Org, move: Pending) -> List<EmployeeId> {
  claim every id: EmployeeId {
    if move.proposal.tells_team and tree.is_within(org.employees, id, move.id) {
      id == move.id or id == move.proposal.manager or result.has(id)
    }
  }

  if not move.proposal.tells_team { return [] }
  org.everyone_below(move.id).filter(id => id != move.proposal.manager)
}

// `told` and `excused` count the team, and nobody twice. `heard` counts everyone who has a mark.
pub data Progress { size: Int, told: Int, excused: Int, heard: Int, is_mover_told: Bool }

pub fn Briefing.progress(self, org: Org, move: Pending) -> Progress {
  team = team_of(org, move)
  Progress {
    size: team.size,
    told: team.count(id => @standing_of(id) is :told),
    excused: team.count(id => @standing_of(id) is :excused),
    heard: @told.size,
    is_mover_told: @told.has(move.id),
  }
}

// `leader` is their boss, unless that's the delivering manager, who isn't listed. Then it's the
// manager's boss.
pub data Member {
  key id: EmployeeId,
  name: Text,
  title: Text,
  boss: EmployeeId,
  boss_name: Text,
  leader: EmployeeId,
  standing: Standing,
  is_excused: Bool,  // even if they've been told anyway
  note: Note?,
}

pub Member is fields.Fields

// `plan` is for the notes, and has only the moves that the list's reader may see.
pub fn Briefing.members(self, org: Org, move: Pending, plan: NewBosses) -> List<Member> {
  claim if succeeds {
    every member in result { other_news.has_true_note(member, org, id => plan.get(id)) }
  }

  var team = team_of(org, move).map(id => {
    employee = org.get(id)
    boss = boss_of(org, id)
    Member {
      id,
      name: employee.profile.name,
      title: employee.profile.title,
      boss,
      boss_name: org.name_of(boss),
      leader: if boss == move.proposal.manager { boss_of(org, boss) } else { boss },
      standing: @standing_of(id),
      is_excused: @excused.has(id),
      note: none,
    }
  })

  other_news.add_notes(edit team, org, plan, move.id)
  team
}

fn boss_of(org: Org, id: EmployeeId) -> EmployeeId {
  org.get(id).boss else panic("they're below the mover")
}
