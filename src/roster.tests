import ./org { org_of }

fn lines_in(org: Org) -> List<Text> {
  org.employees.all()
    .values()
    .filter_map(it => some("{it.profile.name}>{org.name_of(try it.boss)}"))
}

test "rows come in any order, and name a manager by name or by address" {
  text = "Manager , NAME,Email\nbo,Cy,\n,,\nADA@example.com,Bo,\n,Ada,ada@example.com\n"
  var org = Org()
  expect add_all(edit org, text.replace(",", each(",", "\t", ";"))) == 3
  expect lines_in(org) == ["Bo>Ada", "Cy>Bo"]
}

test "rows can go under people who are on the chart" {
  var org = org_of([1])
  expect add_all(edit org, "name,title,team,manager\nBo,\"Head, Sales\",Sales,P2") == 1
  expect org.get(3).profile == Profile { name: "Bo", title: "Head, Sales", team: "Sales" }
  expect org.get(3).boss == 2
}

test "a mistake is explained, with its line" {
  mistakes = [
    ("Bo,Zed,", "Line 2: Zed isn't in this list or on the chart."),
    ("Bo,Cy,\nCy,Bo,", "Line 2: The managers above Bo go round in a loop."),
    ("Bo,P1,\nCy,Cy,", "Line 3: The managers above Cy go round in a loop."),
    ("Bo,,", "Line 2: Someone is already at the top"),
    (" ,P1,", "Line 2: Enter a name"),
    ("Bo,P1,bo", "Line 2: That isn't an email address."),
    ("Bo,P1,a@example.com\nCy,P1,a@example.com", "Line 3: Bo already has the address"),
    ("p2,P1,", "Line 2: There's another p2."),
    ("P2,P1,p@example.com\nBo,P2,", "Line 3: There's more than one P2."),
    ("\"Bo,P1,", "Line 2: "),
  ]
  for (rows, reason) in mistakes {
    var org = org_of([1])
    expect add_all(edit org, "name,manager,email\n{rows}") fails e and e.message.starts_with(reason)
  }
}

test "a list needs its headings" {
  var org = Org()
  expect add_all(edit org, each("", "Ada,CEO")) fails e and e.message.contains("headings")
}

test "another column is ignored if its cells are blank" {
  var org = Org()
  expect add_all(edit org, "Name,Manager,Notes,,\nAda,,,,\nBo,Ada, ,,") == 2
  expect lines_in(org) == ["Bo>Ada"]
}

test "other columns that have something in them are named, by heading or by number" {
  var org = Org()
  expect add_all(edit org, "Name,Manager,Office,\nAda,,Leeds,\nBo,Ada,,bo@example.com") fails e
    and e.message.contains(`"Office", column 4`)
  expect org.employees.size() == 0
}
