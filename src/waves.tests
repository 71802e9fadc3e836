import ./org { force_boss, org_of }

fn plan_of(pairs: [(EmployeeId, EmployeeId)]) -> NewBosses { Map.of(pairs, pair => pair) }

fn turn(wave: Int, follows: EmployeeId? = none, waits_for: List<EmployeeId> = []) -> Timing {
  :scheduled(Turn { wave, follows, waits_for })
}

test "when two people swap places, the boss's move waits for the report's" {
  (org, plan) = (org_of([1, 2]), plan_of([(2, 3), (3, 1)]))
  expect timing(org, plan, 3) == turn(1)
  expect timing(org, plan, 2) == turn(2, follows: 3, waits_for: [3])
}

test "joining a team whose leader moves is best done later, but needn't wait" {
  (org, plan) = (org_of([1, 1, 2, 1]), plan_of([(5, 4), (2, 3)]))
  expect timing(org, plan, 5) == turn(2, follows: 2)
}

test "a move waits for each step that its new boss takes out of the team, and no more" {
  (org, plan) = (org_of([1, 2, 2, 1, 1]), plan_of([(2, 3), (3, 4), (4, 5), (5, 6)]))
  expect timing(org, plan, 2) == turn(4, follows: 3, waits_for: [3, 4])
}

test "moves in a planned loop, or under one, have no turn, and the rest go ahead" {
  (org, plan) = (org_of([1, 1, 1, 4]), plan_of([(2, 3), (3, 2), (4, 3), (5, 1)]))
  expect timing(org, plan, 2) == :looped([2, 3]) and timing(org, plan, 4) == :looped([3, 2])
  expect timing(org, plan, 5) == turn(1)
}

// ## Every small plan
// These try each shape of company with five people, and each plan for it.

const size = 5

fn for_each_plan<E>(try_it: fn(Org, NewBosses) fails E) {
  org = org_of([1, each(1..=2), each(1..=3), each(1..=4)])
  for code in 0..size.pow(size - 1) {
    var plan = NewBosses()
    for id in 2..=size {
      new_boss = code / size.pow(id - 2) % size + 1
      if new_boss != id and new_boss != org.get(id).boss { plan[id] = new_boss }
    }

    try_it(org, plan)
  }
}

fn turn_of(org: Org, plan: NewBosses, id: EmployeeId) -> Turn? {
  if timing(org, plan, id) is :scheduled(found) { found } else { none }
}

// Confirms the moves that are left in every order that keeps to the waves. A loop would fail.
fn confirm_in_every_order(org: Org, left: [(Int, EmployeeId, EmployeeId)]) {
  for (wave, id, new_boss) in left {
    if left.any(other => other.0 < wave) { continue }
    var next = copy org
    next.set_boss(id, new_boss)
    confirm_in_every_order(next, left.filter(other => other.1 != id))
  }
}

test "no order that keeps to the waves is ever refused" {
  for_each_plan((org, plan) => {
    turns =
      plan.keys().filter_map(id => some(((try turn_of(org, plan, id)).wave, id, try plan.get(id))))
    confirm_in_every_order(org, turns)
  })
}

test "every move has a turn just when the planned chart is a tree" {
  for_each_plan((org, plan) => {
    var planned = copy org
    for id, new_boss in plan { force_boss(edit planned, id, new_boss) }
    expect plan.all((id, _) => turn_of(org, plan, id) is not none) == planned.is_still_a_tree(Org())
  })
}

test "a move must wait just when it would be refused today, and only for earlier waves" {
  for_each_plan((org, plan) => {
    for id, new_boss in plan {
      found = turn_of(org, plan, id) else continue
      var today = copy org
      expect found.waits_for.is_empty() != (today.set_boss(id, new_boss) fails _)
      expect found.waits_for.all(
        other => turn_of(org, plan, other) is some(it) and it.wave < found.wave
      )
    }
  })
}
