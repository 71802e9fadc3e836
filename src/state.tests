// These tests break each rule on purpose. The mutations never do, so nothing else would notice if
// one were weakened.

fn is_allowed(user_id: Str, role: Int = 0, make_edit: fn(edit State)) -> Bool {
  before = State {}
  var after = copy before, tx = saved_state.fake_tx(user_id, Moment.epoch(), role)
  make_edit(edit after)
  saved_state.run_rules(before, after, edit tx)
  tx.broken_rule is none
}

test "only staff can set someone else's name" {
  expect is_allowed("ann", current => current.names.put("ann", "Ann"))
  expect not is_allowed("bo", current => current.names.put("ann", "Ann"))
  expect is_allowed("bo", Role.staff.rank(), current => current.names.put("ann", "Ann"))
}

test "only staff change the chart" {
  ann = Employee { profile: Profile { name: "Ann" }, boss: none }
  expect not is_allowed("ann", db => db.employees.put(1, ann))
  expect is_allowed("bo", Role.staff.rank(), db => db.employees.put(1, ann))
}
