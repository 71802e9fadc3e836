// What it means for the chart to be one tree, and the lemmas that org.stet's proofs use. None of
// this runs.
import ./org { EmployeeId, Employees, Org }

// Everyone's line leads to the top, so there's no loop, and only one person is there.
pub spec fn is_tree(chart: Employees) -> Bool {
  (every id: EmployeeId {
    if chart.row(id) is not none { is_connected(chart, id) }
  })
    and every a: EmployeeId {
      every b: EmployeeId {
        if is_top(chart, a) and is_top(chart, b) { a == b }
      }
    }
}

spec fn is_top(chart: Employees, id: EmployeeId) -> Bool {
  chart.row(id) is some(employee) and employee.boss is none
}

// A number of steps that, unlike a plain Int, has no limit.
pub spec data Walk { steps: Int }

spec fn is_connected(chart: Employees, id: EmployeeId) -> Bool {
  any walk: Walk { reaches_top(chart, id, walk.steps) }
}

spec fn reaches_top(chart: Employees, id: EmployeeId, steps: Int) -> Bool {
  employee = chart.row(id) else return false
  boss = employee.boss else return steps == 0
  steps > 0 and reaches_top(chart, boss, steps - 1)
}

// Whether the line up from `id` meets `leader` within this many steps.
spec fn meets(chart: Employees, id: EmployeeId, leader: EmployeeId, steps: Int) -> Bool {
  if id == leader { return true }
  boss = chart.row(id)?.boss else return false
  steps > 0 and meets(chart, boss, leader, steps - 1)
}

pub spec fn is_within(chart: Employees, id: EmployeeId, leader: EmployeeId) -> Bool {
  any walk: Walk { meets(chart, id, leader, walk.steps) }
}

pub proof fn meets_by(chart: Employees, id: EmployeeId, leader: EmployeeId, walk: Walk) {
  require meets(chart, id, leader, walk.steps)
  claim is_within(chart, id, leader)
}

pub proof fn is_within_their_boss(chart: Employees, id: EmployeeId, leader: EmployeeId) {
  require is_within(chart, id, leader)
  claim if chart.row(leader)?.boss is some(boss) { is_within(chart, id, boss) }

  boss = chart.row(leader)?.boss else return
  prove every walk: Walk {
    if meets(chart, id, leader, walk.steps) { is_within(chart, id, boss) }
  } by {
    line_goes_on(chart, id, leader, boss, max(walk.steps, 0))
    meets_by(chart, id, boss, Walk { steps: max(walk.steps, 0) + 1 })
  }
}

proof fn line_goes_on(
  chart: Employees,
  id: EmployeeId,
  leader: EmployeeId,
  boss: EmployeeId,
  steps: Int,
) {
  require steps >= 0 and meets(chart, id, leader, steps) and chart.row(leader)?.boss == boss
  claim meets(chart, id, boss, steps + 1)

  if id != leader and chart.row(id)?.boss is some(next) {
    line_goes_on(chart, next, leader, boss, steps - 1)
  }
}

pub spec fn has_no_reports(chart: Employees, leader: EmployeeId) -> Bool {
  every id: EmployeeId { chart.row(id)?.boss != leader }
}

spec fn only_changes(before: Employees, after: Employees, changed: EmployeeId) -> Bool {
  every id: EmployeeId { id == changed or identical(after.row(id), before.row(id)) }
}

// A line is as it was if it doesn't meet the changed person, or if they kept their boss.
proof fn line_is_untouched(
  before: Employees,
  after: Employees,
  changed: EmployeeId,
  id: EmployeeId,
  steps: Int,
) {
  require only_changes(before, after, changed) and reaches_top(before, id, steps)
  require not meets(before, id, changed, steps)
    or before.row(changed) is none
    or (id != changed and has_no_reports(before, changed))
    or keeps_boss(before, after, changed)
  claim reaches_top(after, id, steps)

  if before.row(id)?.boss is some(boss) {
    line_is_untouched(before, after, changed, boss, steps - 1)
  }
}

spec fn keeps_boss(before: Employees, after: Employees, id: EmployeeId) -> Bool {
  before.row(id) is some(was) and after.row(id) is some(now) and now.boss == was.boss
}

proof fn connects_by(chart: Employees, id: EmployeeId, walk: Walk) {
  require reaches_top(chart, id, walk.steps)
  claim is_connected(chart, id)
}

proof fn connects_through(chart: Employees, id: EmployeeId, boss: EmployeeId) {
  require chart.row(id)?.boss == boss and is_connected(chart, boss)
  claim is_connected(chart, id)

  prove every walk: Walk {
    if reaches_top(chart, boss, walk.steps) { is_connected(chart, id) }
  } by {
    connects_by(chart, id, Walk { steps: walk.steps + 1 })
  }
}

// A line that does meet the changed person goes on to the top by their new one.
proof fn line_is_rerouted(
  before: Employees,
  after: Employees,
  changed: EmployeeId,
  id: EmployeeId,
  steps: Int,
) {
  require only_changes(before, after, changed) and reaches_top(before, id, steps)
  require is_connected(after, changed)
  claim is_connected(after, id)

  if id == changed { return }
  if before.row(id)?.boss is some(boss) {
    line_is_rerouted(before, after, changed, boss, steps - 1)
    connects_through(after, id, boss)
  } else {
    connects_by(after, id, Walk { steps: 0 })
  }
}

// Putting someone under a boss who isn't below them leaves a tree.
pub proof fn placing_keeps_tree(
  before: Employees,
  after: Employees,
  placed: EmployeeId,
  boss: EmployeeId,
) {
  require only_changes(before, after, placed) and after.row(placed)?.boss == boss
  require before.row(boss) is not none
  require before.row(placed) is none or not is_within(before, boss, placed)
  claim if is_tree(before) { is_tree(after) }

  if not is_tree(before) { return }
  prove every walk: Walk {
    if reaches_top(before, boss, walk.steps) { reaches_top(after, boss, walk.steps) }
  } by {
    line_is_untouched(before, after, placed, boss, walk.steps)
  }

  connects_through(after, placed, boss)
  prove every id: EmployeeId {
    every walk: Walk {
      if reaches_top(before, id, walk.steps) { is_connected(after, id) }
    }
  } by {
    line_is_rerouted(before, after, placed, id, walk.steps)
  }
}

// So does editing someone's profile, or removing someone who has no reports.
pub proof fn other_edits_keep_tree(before: Employees, after: Employees, changed: EmployeeId) {
  require only_changes(before, after, changed)
  require keeps_boss(before, after, changed)
    or (after.row(changed) is none and has_no_reports(before, changed))
  claim if is_tree(before) { is_tree(after) }

  prove every id: EmployeeId {
    every walk: Walk {
      if after.row(id) is not none and reaches_top(before, id, walk.steps) {
        reaches_top(after, id, walk.steps)
      }
    }
  } by {
    line_is_untouched(before, after, changed, id, walk.steps)
  }
}

pub proof fn one_person_is_a_tree(chart: Employees, top: EmployeeId) {
  require is_top(chart, top) and every id: EmployeeId { id == top or chart.row(id) is none }
  claim is_tree(chart)

  connects_by(chart, top, Walk { steps: 0 })
}

pub proof fn new_chart_is_a_tree() { claim is_tree(Org().employees) }

pub spec fn lists_reports_of(chart: Employees, boss: EmployeeId, listed: [EmployeeId]) -> Bool {
  every id: EmployeeId {
    if chart.row(id)?.boss == boss { listed.has(id) }
  }
}

// A list that has a leader's reports, and those of everyone on it, has everyone below that leader.
pub proof fn misses_nobody_below(chart: Employees, leader: EmployeeId, listed: [EmployeeId]) {
  require lists_reports_of(chart, leader, listed)
  require every boss in listed { lists_reports_of(chart, boss, listed) }
  claim every id: EmployeeId {
    if id != leader and is_within(chart, id, leader) { listed.has(id) }
  }

  prove every id: EmployeeId {
    every walk: Walk {
      if id != leader and meets(chart, id, leader, walk.steps) { listed.has(id) }
    }
  } by {
    line_is_listed(chart, leader, listed, id, walk.steps)
  }
}

proof fn line_is_listed(
  chart: Employees,
  leader: EmployeeId,
  listed: [EmployeeId],
  id: EmployeeId,
  steps: Int,
) {
  require lists_reports_of(chart, leader, listed)
  require every boss in listed { lists_reports_of(chart, boss, listed) }
  require meets(chart, id, leader, steps)
  claim id == leader or listed.has(id)

  if id != leader and chart.row(id)?.boss is some(boss) {
    line_is_listed(chart, leader, listed, boss, steps - 1)
  }
}
