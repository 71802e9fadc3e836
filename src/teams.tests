import ./org { org_of, Profile }

test "a head count is everyone who is within that person's team" {
  org = org_of([1, each(1..=2), each(1..=3), each(1..=4)])
  everyone = org.employees.all().keys()
  for leader in everyone {
    expect head_counts(org).get(leader) == everyone.count(id => org.is_within(id, leader))
  }
}

test "a place has the nearest team name above it" {
  var org = org_of([1, 2, 3])
  org.set_profile(2, Profile { name: "Bo", team: "Sales" })
  org.set_profile(4, Profile { name: "Di", team: "Retail" })
  expect place_under(org, 1) == Place { boss: "P1", team: "" }
  expect place_under(org, 3) == Place { boss: "P3", team: "Sales" }
  expect place_under(org, 4) == Place { boss: "Di", team: "Retail" }
}
