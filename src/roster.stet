// Adds people to the chart from a spreadsheet's rows, which may come in any order.
import calls { CallError }
import csv
import email { Email }
import unicode
import ./org { EmployeeId, Label, Name, Org, Profile }

// `manager` is a name or an email address, and is blank for the person at the top.
data Row { line: Int, profile: Profile, manager: Text }

type Someone = on_chart(EmployeeId) | in_row(Int)

// Everyone who goes by each name or address.
type Directory = Map<Text, List<Someone>>

// Returns how many people were added.
pub fn add_all(edit org: Org, text: Str) -> Int {
  rows = read_rows(text) catch csv.ParseError(problem) {
    fail mistake(problem.line, "{problem.kind.message()}.")
  }

  directory = directory_of(org, rows)

  // A row is ready once its manager is on the chart. Until then it waits under that manager's row.
  var ready = Deque<(Int, EmployeeId?)>(), waiting = Map<Int, List<Int>>()
  for index, row in rows {
    check_is_distinct(directory, row)
    match manager_of(directory, row) {
      none => ready.push_back((index, none))
      some(:on_chart(boss)) => ready.push_back((index, boss))
      some(:in_row(other)) => waiting.get_or_insert(other, []).push(index)
    }
  }

  while ready.pop_front() is some((index, boss)) {
    invariant org.only_adds_to(old org)

    id = org.add(rows[index].profile, boss) catch refusal {
      fail mistake(rows[index].line, refusal.message)
    }

    for report in waiting.swap_remove(index) else [] { ready.push_back((report, id)) }
  }

  if waiting.keys().min() is some(stuck) {
    fail mistake(
      rows[stuck].line,
      "The managers above {rows[stuck].profile.name} go round in a loop.",
    )
  }

  rows.size
}

fn mistake(line: Int, message: Str) -> CallError { calls.invalid("Line {line}: {message}") }

fn read_rows(text: Str) -> List<Row> {
  var reader = csv.named_reader(text, csv.guess_separator(text))
  reader.rename_columns(heading => heading.trim().lower_ascii())
  if not reader.names.has("name") or not reader.names.has("manager") {
    fail calls.invalid("The first line needs the headings Name and Manager.")
  }

  var rows = List<Row>()
  while reader.next() {
    if reader.row.any(it => not it.is_blank()) { rows.push(read_row(reader)) }
  }

  rows
}

fn read_row(reader: csv.Reader) -> Row {
  (line, address) = (reader.line, cell(reader, "email"))
  profile = Profile {
    name: Name.of(cell(reader, "name"))
      else fail mistake(line, "Enter a name of up to 100 characters."),
    title: Label.of(cell(reader, "title")) else fail mistake(line, "That title is too long."),
    team: Label.of(cell(reader, "team")) else fail mistake(line, "That team name is too long."),
    email: Email.read(address),
  }

  if profile.email is none and not address.is_empty() {
    fail mistake(line, "That isn't an email address.")
  }

  Row { line, profile, manager: cell(reader, "manager") }
}

fn cell(reader: csv.Reader, heading: Str) -> Text { unicode.trim(reader.get(heading) else "") }

fn directory_of(org: Org, rows: [Row]) -> Directory {
  var directory = Directory()
  for saved in org.employees.all() {
    enter(edit directory, saved.value().profile, :on_chart(saved.key()))
  }

  for index, row in rows { enter(edit directory, row.profile, :in_row(index)) }
  directory
}

fn enter(edit directory: Directory, profile: Profile, who: Someone) {
  name = unicode.name_key(profile.name)
  directory.get_or_insert(name, []).push(who)
  if profile.email is some(address) and "{address}" != name {
    directory.get_or_insert("{address}", []).push(who)
  }
}

// This also stops a list that's pasted twice from adding everyone again.
fn check_is_distinct(directory: Directory, row: Row) {
  if row.profile.email is none and directory.get(unicode.name_key(row.profile.name))?.size != 1 {
    fail mistake(row.line, "There's another {row.profile.name}. Give this one an email address.")
  }
}

fn manager_of(directory: Directory, row: Row) -> Someone? {
  if row.manager.is_empty() { return none }
  matches = directory.get(unicode.name_key(row.manager))
    else fail mistake(row.line, "{row.manager} isn't in this list or on the chart.")
  [only] = matches
    else fail mistake(row.line, "There's more than one {row.manager}. Use their email address.")
  only
}
