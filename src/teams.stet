// What a chart says about its teams. Nothing here is given the moves, so nothing here can leak one.
import fields
import ./org { EmployeeId, Org }

// Each person's head count, which is themselves and everyone below them.
pub fn head_counts(org: Org) -> Map<EmployeeId, Int> {
  bosses = Map.of(org.employees.all().to_list(), ((id, employee)) => (id, employee.boss))
  var counts = Map<EmployeeId, Int>()
  for id, _ in bosses {
    var next = some(id)
    while next is some(leader) {
      counts.get_or_insert(leader, 0) += 1
      next = bosses.get(leader) else panic("every boss is on the chart")
    }
  }

  counts
}

// Where someone works, in words. `team` is blank if no team above them has a name.
pub data Place { boss: Text, team: Text }

pub Place is fields.Fields

pub fn place_under(org: Org, boss: EmployeeId) -> Place {
  var leader = org.get(boss)
  while leader.profile.team.is_blank() and leader.boss is some(next) { leader = org.get(next) }
  Place { boss: org.name_of(boss), team: leader.profile.team.trim() }
}

// For the store's rules. This takes `place_under`'s word for the team, but not for the boss.
pub fn Place.is_under(self, org: Org, boss: EmployeeId) -> Bool {
  found = place_under(org, boss) catch _ { return false }
  @boss == org.employees.get(boss)?.profile.name and @team == found.team
}
