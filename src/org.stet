// Who reports to whom. Only these methods can change that, and each keeps the chart one tree.
import calls
import email { Email }
import server/store
import ./tree

// A form shows the message that follows each `where`.
pub type Name = Text
  where not it.is_blank() and it.char_count() <= 100, "Enter a name of up to 100 characters."

pub type Label = Text where it.char_count() <= 100, "Keep this to 100 characters."

pub type EmployeeId = Int

// `team` names the team that they lead, if it has a name. Whoever signs in with `email` is them.
pub data Profile { name: Name, title: Label = "", team: Label = "", email: Email? = none }

// Only the person at the top has no boss.
pub data Employee { profile: Profile, boss: EmployeeId? }

pub data EmployeeIndexes {
  boss: store.Index<EmployeeId>,
  top: store.Index<EmployeeId>,
  email: store.Index<Text>,
}

pub EmployeeIndexes is store.Indexes<EmployeeId, Employee> {
  fn add_keys(edit self, id: EmployeeId, employee: Employee) {
    if employee.boss is some(boss) { @boss.add(boss) } else { @top.add(id) }
    if employee.profile.email is some(address) { @email.add_unique("{address}") }
  }
}

pub type Employees = store.Table<EmployeeId, Employee, store.InMemory, EmployeeIndexes>

pub type Org {
  pub readonly employees: Employees = store.Table(),

  // The store's own ids count every change, so their gaps would give away the hidden moves.
  last_id: EmployeeId = 0,
}

pub Org is store.Tables { may edit }

pub fn Org.new() -> Org { Org {} }

pub fn Org.get(self, id: EmployeeId) -> Employee {
  @employees.get(id) else fail calls.not_found("That person is no longer on the chart.")
}

pub fn Org.name_of(self, id: EmployeeId) -> Text { @get(id).profile.name }

pub fn Org.with_email(self, address: Str) -> EmployeeId? {
  @employees.find(it => it.email, address)?.0
}

pub fn Org.has_reports(self, id: EmployeeId) -> Bool { @employees.count_by(it => it.boss, id) > 0 }

// Whether `id` is `leader`, or is anywhere below them.
pub fn Org.is_within(self, id: EmployeeId, leader: EmployeeId) -> Bool {
  claim if not result { not tree.is_within(@employees, id, leader) }
  claim if result { tree.is_within(@employees, id, leader) }

  var current = id
  proof tree.meets_by(@employees, id, id, tree.Walk { steps: 0 })
  while current != leader {
    invariant if tree.is_within(@employees, id, leader) {
      tree.is_within(@employees, current, leader)
    }

    invariant tree.is_within(@employees, id, current)

    proof tree.is_within_their_boss(@employees, id, current)
    current = @employees.get(current)?.boss else return false
  }

  true
}

// Everyone below `leader` at any depth, a level at a time.
pub fn Org.everyone_below(self, leader: EmployeeId) -> List<EmployeeId> {
  claim every id: EmployeeId {
    if id != leader and tree.is_within(@employees, id, leader) { result.has(id) }
  }

  var found = @reports_of(leader), next = 0
  while next < found.size {
    invariant 0 <= next <= found.size
    invariant tree.lists_reports_of(@employees, leader, found)
    invariant every i in 0..next { tree.lists_reports_of(@employees, found[i], found) }

    reports = @reports_of(found[next])
    found.extend(reports)
    next += 1
  }

  proof tree.misses_nobody_below(@employees, leader, found)
  found
}

fn Org.reports_of(self, id: EmployeeId) -> List<EmployeeId> {
  claim tree.lists_reports_of(@employees, id, result)

  @employees.all_with_key(it => it.boss, id).keys()
}

pub fn Org.add(edit self, profile: Profile, boss: EmployeeId?) -> EmployeeId {
  claim if tree.is_tree(old @employees) { tree.is_tree(@employees) }
  claim @only_adds_to(old self)

  if boss is some(boss_id) {
    _ = @get(boss_id)
  } else if @employees.size() > 0 {
    fail calls.invalid("Someone is already at the top of the chart. Add this person under them.")
  }

  id = @last_id + 1
  @check_email_is_free(id, profile)
  @employees.insert(id, Employee { profile, boss })
  @last_id = id
  if boss is some(boss_id) {
    proof tree.placing_keeps_tree(old @employees, @employees, id, boss_id)
  } else {
    proof tree.one_person_is_a_tree(@employees, id)
  }

  id
}

pub spec fn Org.only_adds_to(self, before: Org) -> Bool {
  every id: EmployeeId {
    before.employees.row(id) is none or identical(@employees.row(id), before.employees.row(id))
  }
}

pub fn Org.set_profile(edit self, id: EmployeeId, profile: Profile) {
  claim if tree.is_tree(old @employees) { tree.is_tree(@employees) }

  @check_email_is_free(id, profile)
  @employees.put(id, Employee { ..@get(id), profile })
  proof tree.other_edits_keep_tree(old @employees, @employees, id)
}

// Their own reports go with them.
pub fn Org.set_boss(edit self, id: EmployeeId, boss: EmployeeId) {
  claim if tree.is_tree(old @employees) { tree.is_tree(@employees) }

  (employee, boss_name) = (@get(id), @name_of(boss))
  if id == boss { fail calls.invalid("Nobody can report to themselves.") }
  if @is_within(boss, id) {
    fail calls.invalid(
      "{boss_name} is under {employee.profile.name}, so that would make a reporting loop."
    )
  }

  @employees.put(id, Employee { ..employee, boss })
  proof tree.placing_keeps_tree(old @employees, @employees, id, boss)
}

pub fn Org.remove(edit self, id: EmployeeId) {
  claim if tree.is_tree(old @employees) { tree.is_tree(@employees) }

  if @has_reports(id) {
    fail calls.invalid("People still report to {@name_of(id)}. Move them first.")
  }

  @employees.remove(id)
  proof tree.other_edits_keep_tree(old @employees, @employees, id)
}

pub fn Org.clear(edit self) {
  claim tree.is_tree(@employees)

  @employees.clear()
}

fn Org.check_email_is_free(self, id: EmployeeId, profile: Profile) {
  address = profile.email else return
  if @with_email("{address}") is some(holder) and holder != id {
    fail calls.invalid("{@name_of(holder)} already has the address {address}.")
  }
}

// The store runs this after every change. It shares no code with the methods that it checks.
pub fn Org.is_still_a_tree(self, before: Org) -> Bool {
  lines_are_whole = @employees.all_changes(before.employees, (id, _, employee) => {
    if employee is none { @employees.count_by(it => it.boss, id) == 0 } else { @leads_to_top(id) }
  })

  lines_are_whole and @employees.all_by(it => it.top).count() <= 1
}

fn Org.leads_to_top(self, id: EmployeeId) -> Bool {
  var current = id
  for _ in 0..@employees.size() {
    employee = @employees.get(current) else return false
    current = employee.boss else return true
  }

  false
}
