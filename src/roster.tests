// Whole imports, so these test spreadsheet.stet too.
import random
import ./org { org_of }

fn lines_in(org: Org) -> List<Text> {
  org.employees.all()
    .values()
    .filter_map(it => some("{it.profile.name}>{org.name_of(try it.boss)}"))
}

test "rows come in any order, and name a manager by name or by address" {
  text = "Manager , NAME,Email\nbo,Cy,\n,,\nADA@example.com,Bo,\n,Ada,ada@example.com\n"
  var org = Org()
  expect add_all(edit org, text.replace(",", each(",", "\t", ";"))) == 3
  expect lines_in(org) == ["Bo>Ada", "Cy>Bo"]
}

test "rows can go under people who are on the chart" {
  var org = org_of([1])
  expect add_all(edit org, "name,title,team,manager\nBo,\"Head, Sales\",Sales,P2") == 1
  expect org.get(3).profile == Profile { name: "Bo", title: "Head, Sales", team: "Sales" }
  expect org.get(3).boss == 2
}

test "a cell may have quotation marks in it, as a spreadsheet copies them" {
  name = each(`Robert "Bob" Lee`, `"Bob" Lee`, `Lee "Bob"`)
  text = "Name,Manager,Title\n{name},P1,Buyer of 12\" pipe\nCy,{name},"
  var org = org_of([])
  expect add_all(edit org, text.replace(",", each("\t", ",", ";"))) == 2
  expect lines_in(org) == ["{name}>P1", "Cy>{name}"]
  expect org.get(2).profile.title == `Buyer of 12" pipe`
}

const unclosed = "A quotation mark opens a cell and isn't closed on that line."

test "quotation marks on two lines don't make one cell of two people" {
  (cy, di) = each((`"`, `"`), (`"Fixer`, `Buyer, vinyl 12"`))
  text = "Name→Title→Manager\nAda→CEO→\nBo→Engineer→Ada\nCy→{cy}→Ada\nDi→{di}→Bo"
  var org = Org()
  expect add_all(edit org, text.replace("→", each("\t", ",", ";"))) fails e
    and e.message.starts_with("Line 4: {unclosed}")
  expect org.employees.size() == 0
}

test "a quoted cell may have a separator or a quotation mark in it, but not a line break" {
  text = [
    "Name,Title,Manager",
    `Ada,"Chief, Global",`,
    `Bo,Buyer of 12" vinyl,Ada`,
    `Cy,"The ""Fixer""",Ada`,
  ].join("\n")
  var org = Org()
  expect add_all(edit org, text.replace("Chief, ", "Chief,\n")) fails e
    and e.message.starts_with("Line 2: {unclosed}")
  expect add_all(edit org, text) == 3
  expect org.employees.all().values().map(it => Text(it.profile.title))
    == ["Chief, Global", `Buyer of 12" vinyl`, `The "Fixer"`]
}

test "a manager or an address of nothing but invisible spaces is blank" {
  var org = Org()
  expect add_all(edit org, "Name,Manager,Email\nAda,_,_".replace("_", each("\u{a0}", "\u{200b}")))
    == 1
  expect org.get(1).boss is none and org.get(1).profile.email is none
}

test "a mistake is explained, with its line" {
  mistakes = [
    ("Bo,Zed,", "Line 2: Zed isn't in this list or on the chart."),
    ("Bo,Cy,\nCy,Bo,", "Line 2: The managers above Bo go round in a loop."),
    ("Bo,P1,\nCy,Cy,", "Line 3: The managers above Cy go round in a loop."),
    ("Bo,,", "Line 2: Someone is already at the top"),
    (" ,P1,", "Line 2: Enter a name"),
    ("Bo,P1,bo", "Line 2: That isn't an email address."),
    ("Bo,P1,a@example.com\nCy,P1,a@example.com", "Line 3: Bo already has the address"),
    ("p2,P1,", "Line 2: There's another p2."),
    ("P2,P1,p@example.com\nBo,P2,", "Line 3: There's more than one P2."),
    ("\"Bo,P1,", "Line 2: "),
    ("Bo,P1", "Line 2: a row has a different number of cells"),
    ("Bo,P1,,", "Line 2: a row has a different number of cells"),
  ]
  for (rows, reason) in mistakes {
    var org = org_of([1])
    expect add_all(edit org, "name,manager,email\n{rows}") fails e and e.message.starts_with(reason)
  }
}

test "a list needs its headings" {
  var org = Org()
  expect add_all(edit org, each("", "Ada,CEO")) fails e and e.message.contains("headings")
}

test "another column is ignored if its cells are blank" {
  var org = Org()
  expect add_all(edit org, "Name,Manager,Notes,,\nAda,,,,\nBo,Ada, ,,") == 2
  expect lines_in(org) == ["Bo>Ada"]
}

test "other columns that have something in them are named, by heading or by number" {
  var org = Org()
  expect add_all(edit org, "Name,Manager,Office,\nAda,,Leeds,\nBo,Ada,,bo@example.com") fails e
    and e.message.contains(`"Office", column 4`)
  expect org.employees.size() == 0
}

test "a column is named ahead of other mistakes, and even if the first line stops short of it" {
  (text, column) = each(
    ("Full Name,Manager\nAda,", `"Full Name"`),
    ("Name,Manager,Office\n,Bo,\nBo,,Leeds", `"Office"`),
    ("Name,Manager\nAda,\nBo,Ada,bo@example.com", "column 3 (line 3)"),
  )

  var org = Org()
  expect add_all(edit org, text) fails e and e.message.contains(": {column}.")
}

test "one of the five headings can't be used twice" {
  var org = Org()
  expect add_all(edit org, "Name,Manager,Email, EMAIL\nAda,,,ada@example.com") fails e
    and e.message == "Line 1: two columns have the same name."
}

// ## Which mistake is reported

// Adds them to an empty chart, and returns the refusal, or "".
fn refusal_of(text: Str) -> Text {
  var org = Org()
  _ = add_all(edit org, text) catch refusal { return Text(refusal.message) }
  ""
}

test "an open cell comes first, then a dropped column, a repeated heading, and a row's mistake" {
  var text = "Name|Manager|Title|Title|Office\nAda||||Leeds\nBo|Ada|\"||"
  expect refusal_of(text).starts_with("Line 3: {unclosed}")
  text = text.replace("\"", "W".repeat(101))
  expect refusal_of(text).contains(`no place for: "Office".`)
  text = text.replace("Leeds", "")
  expect refusal_of(text) == "Line 1: two columns have the same name."
  text = text.replace("Title|Title", "Title|Team")
  expect refusal_of(text) == "Line 3: That title is too long."

  var org = Org()
  expect add_all(edit org, text.replace("W".repeat(101), "W".repeat(100))) == 2
}

test "a quotation mark that can't be read is refused, even ahead of a dropped column" {
  (cell, reason) = each(
    (` "Buyer"`, "an unquoted cell contains a quote"),
    (`"The ""Fixer""" too`, "there's text after a cell's closing quote"),
    (`"Buyer," too`, "there's text after a cell's closing quote"),
  )

  expect refusal_of("Name,Manager,Title,Office\nAda,,,Leeds\nBo,Ada,{cell},") == "Line 3: {reason}."
}

test "a repeated heading comes before a missing one, and an earlier row before a later one" {
  expect refusal_of("\nName,name\nAda,Ada") == "Line 2: two columns have the same name."
  expect refusal_of("Name,Manager\nBo,Zed\n,Bo\nCy").starts_with("Line 3: Enter a name")
  expect refusal_of("Name,Manager\nBo,Zed\nCy\n,Bo")
    == "Line 3: a row has a different number of cells than the header."
}

test "any line ending counts as one line, but a lone CR among others is refused" {
  ending = each("\n", "\r\n", "\r\r\n", "\r")
  expect refusal_of(["Name,Manager", "Ada,", `Bo,"`].join(ending)).starts_with("Line 3: {unclosed}")
  expect refusal_of(["Name,Manager", "Ada,", "Bo,Zed"].join(ending)).starts_with("Line 3: Zed")
  expect refusal_of("Name,Manager\nAda,\rBo,Ada") == "Line 2: a CR isn't followed by an LF."
}

// ## Any columns

table OtherHeading | text: Str {
  notes            | "Notes"
  near_miss        | " E-mail "
  empty            | ""
  spaces           | "  "
}

table OtherCell | text: Str {
  empty         | ""
  spaces        | " \u{a0}"
  filled        | "Leeds"
}

type Optional = title | team | email
data Column { heading: Text, ada: Text, bo: Text, is_lost: Bool = false }

table optional_column(which: Optional) -> Column {
  :title => Column { heading: "Title", ada: "Chief", bo: "Seller" }
  :team  => Column { heading: "Team", ada: "Acme", bo: "Sales" }
  :email => Column { heading: "Email", ada: "ada@example.com", bo: "bo@example.com" }
}

fn filled(cells: [Text]) -> List<Text> { cells.filter(it => not it.is_blank()).sorted() }

fn saved_cells(org: Org, id: EmployeeId) -> List<Text> {
  employee = org.get(id)
  Profile { name, title, team, email: address } = employee.profile
  manager = if employee.boss is some(boss) { org.name_of(boss) } else { "" }
  filled([name, title, team, manager, address.map(it => "{it}") else ""])
}

test "an import saves every cell that was pasted, or names each column that it can't" (
  optional: Set<Optional>,
  others: List<(OtherHeading, OtherCell, OtherCell)>,
  seed: u8,
) {
  var columns: List<Column> = [
    Column { heading: "Name", ada: "Ada", bo: "Bo" },
    Column { heading: "Manager", ada: "", bo: "Ada" },
  ]
  for which in optional { columns.push(optional_column(which)) }

  var rng = random.new(seed)
  for edit column in columns {
    if rng.below(2) == 0 { column.heading = " {column.heading.upper_ascii()} " }
  }

  for (heading, ada, bo) in others {
    is_lost = ada is :filled or bo is :filled
    columns.push(Column { heading: heading.text, ada: ada.text, bo: bo.text, is_lost })
  }

  rng.shuffle(edit columns)
  lines = [columns.map(it => it.heading), columns.map(it => it.ada), columns.map(it => it.bo)]
  separator = each(",", "\t", ";")
  text = lines.map(cells => cells.join(separator)).join("\n")

  var org = Org(), lost = List<Text>()
  for index, it in columns {
    if not it.is_lost { continue }
    by_number: Text = "column {index + 1} (line {if it.ada.is_blank() { 3 } else { 2 }})"
    lost.push(if it.heading.is_blank() { by_number } else { "\"{it.heading.trim()}\"" })
  }

  if lost.is_empty() {
    expect add_all(edit org, text) == 2
    expect saved_cells(org, 1) == filled(lines[1]) and saved_cells(org, 2) == filled(lines[2])
  } else {
    expect add_all(edit org, text) fails e and e.message.contains(": {lost.join(", ")}.")
    expect org.employees.size() == 0
  }
}

// ## Any quotation marks

// `_` stands for the cell's text. `is_open` says that its mark isn't closed.
table Quoting | pattern: Str | is_open: Bool {
  plain       | `_`          | false
  quoted      | `"_"`        | false
  inches      | `_"`         | false
  spaced      | ` "_"`       | false
  ditto       | `"`          | true
  opened      | `"_`         | true
  doubled     | `"_""`       | true
}

// One cell of a line is written in that way, and a blank line may follow.
data Written { column: u8, quoting: Quoting, has_gap: Bool }

test "an import adds one person for each filled line, or names the first with an open cell" (
  first: Written?,
  rest: List<Written>,
) {
  (separator, ending) = (each(",", "\t", ";", "|"), each("\n", "\r\n", "\r"))
  all = [first else Written { column: 0, quoting: :plain, has_gap: false }] + rest
  var lines = List<Text>(), open_lines = List<Int>()
  for index, it in all {
    var cells: List<Text> = if index == 0 {
      ["Name", "Title", "Manager", "Notes"]
    } else {
      ["Person {index}", "Buyer", "P1", ""]
    }

    column = Int(it.column) % cells.size
    cells[column] = it.quoting.pattern.replace("_", cells[column])
    lines.push(cells.join(separator))
    if it.quoting.is_open or cells[column] == `"` { open_lines.push(lines.size) }
    if it.has_gap { lines.push("") }
  }

  var org = org_of([])
  added = add_all(edit org, lines.join(ending)) catch refusal {
    if open_lines.first() is some(line) {
      expect refusal.message.starts_with("Line {line}: ") and refusal.message.contains("closed")
    } else {
      expect all.any(it => it.quoting is :inches | :spaced)
    }

    return
  }

  expect added == rest.size and org.employees.size() == 1 + rest.size
  expect open_lines.is_empty()
}
