// Builds a chart in which person 1 is at the top, and persons 2, 3 and so on have these bosses.
pub fn org_of(bosses: [EmployeeId]) -> Org {
  var org = Org()
  _ = org.add(Profile { name: "P1" }, none)
  for i, boss in bosses { _ = org.add(Profile { name: "P{i + 2}" }, boss) }
  org
}

// Saves a line with none of the methods' checks.
pub fn force_boss(edit org: Org, id: EmployeeId, boss: EmployeeId?) {
  profile = org.employees.get(id)?.profile else Profile { name: "Forced" }
  org.employees.put(id, Employee { profile, boss })
}

test "the store's check notices a loop, a second top and a missing boss" {
  before = org_of([1, 2])
  var after = copy before
  force_boss(edit after, 2, each(some(2), some(3), none, some(9)))
  expect not after.is_still_a_tree(before)
}

test "the store's check notices that someone's boss has been removed" {
  before = org_of([1, 2])
  var after = copy before
  after.employees.remove(2)
  expect not after.is_still_a_tree(before)
}

type Someone = Int where 1 <= it <= 7
type Step = add(Someone?) | set_boss(Someone, Someone) | remove(Someone)

test "whatever the methods allow passes the store's check" (steps: List<Step>) {
  var org = org_of([1, 1, 2])
  for step in steps {
    {
      match step {
        :add(boss) => _ = org.add(Profile { name: "New" }, boss)
        :set_boss(id, boss) => org.set_boss(id, boss)
        :remove(id) => org.remove(id)
      }
    } catch _ {}

    expect org.is_still_a_tree(Org())
  }
}
