// These tests break each rule on purpose. The mutations never do, so nothing else would notice if
// one were weakened.

fn is_allowed(user_id: Str, role: Int = 0, make_edit: fn(edit State)) -> Bool {
  var before = State {}
  before.accounts.put("ann", Account("Ann", "ann@example.com"))
  _ = before.org.add(org.Profile { name: "Ada" }, none)
  var after = copy before, tx = saved_state.fake_tx(user_id, Moment.epoch(), role)
  make_edit(edit after)
  saved_state.run_rules(before, after, edit tx)
  tx.broken_rule is none
}

test "nobody can give an account an address that it doesn't sign in with" {
  forged = Account("Ann", "the-boss@example.com")
  expect not is_allowed("ann", each(0, Role.planner.rank()), db => db.accounts.put("ann", forged))
}

test "only a planner changes someone else's account" {
  expect not is_allowed("bo", db => db.accounts.remove("ann"))
  expect is_allowed("bo", Role.planner.rank(), db => db.accounts.remove("ann"))
}

test "only a planner changes the chart" {
  expect not is_allowed("ann", db => db.org.remove(1))
  expect is_allowed("bo", Role.planner.rank(), db => db.org.remove(1))
}
