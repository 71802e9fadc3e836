// Adds people to the chart from a spreadsheet's rows, which may come in any order.
import calls { CallError }
import csv
import email { Email }
import unicode
import ./org { EmployeeId, Label, Name, Org, Profile }

type Heading = name | manager | title | team | email

// Each column's heading, or none if it has any other.
type Columns = List<Heading?>

// `manager` is a name or an email address, and is blank for the person at the top.
data Row { line: Int, profile: Profile, manager: Text }

type Someone = on_chart(EmployeeId) | in_row(Int)

// Everyone who goes by each name or address.
type Directory = Map<Text, List<Someone>>

// Returns how many people were added.
pub fn add_all(edit org: Org, text: Str) -> Int {
  rows = read_rows(text) catch csv.ParseError(problem) {
    fail mistake(problem.line, "{problem.kind.message()}.")
  }

  directory = directory_of(org, rows)

  // A row is ready once its manager is on the chart. Until then it waits under that manager's row.
  var ready = Deque<(Int, EmployeeId?)>(), waiting = Map<Int, List<Int>>()
  for index, row in rows {
    check_is_distinct(directory, row)
    match manager_of(directory, row) {
      none => ready.push_back((index, none))
      some(:on_chart(boss)) => ready.push_back((index, boss))
      some(:in_row(other)) => waiting.get_or_insert(other, []).push(index)
    }
  }

  while ready.pop_front() is some((index, boss)) {
    invariant org.only_adds_to(old org)

    id = org.add(rows[index].profile, boss) catch refusal {
      fail mistake(rows[index].line, refusal.message)
    }

    for report in waiting.swap_remove(index) else [] { ready.push_back((report, id)) }
  }

  if waiting.keys().min() is some(stuck) {
    fail mistake(
      rows[stuck].line,
      "The managers above {rows[stuck].profile.name} go round in a loop.",
    )
  }

  rows.size
}

fn mistake(line: Int, message: Str) -> CallError { calls.invalid("Line {line}: {message}") }

// Pasted cells aren't quoted, even if they have quotation marks in them.
const leniency = csv.Leniency { quotes: :allow_stray }

fn read_rows(text: Str) -> List<Row> {
  plain = text.replace("\r\r\n", "\n").replace("\r\n", "\n").replace("\r", "\n")
  separator = separator_of(plain)
  check_no_cell_spans_lines(plain, separator)
  quoted = csv.repair(text, separator, leniency)

  // A named_reader would refuse two blank columns that have the same heading.
  var reader = csv.reader(quoted, separator)
  headings: List<Text> = if reader.next() {
    reader.row.map(it => Text(unicode.trim(it)))
  } else {
    []
  }

  columns = headings.map(heading_of)
  check_nothing_is_dropped(copy reader, headings, columns)
  if Heading.all.any(heading => columns.count(it => it == heading) > 1) {
    fail csv.ParseError { line: reader.line, kind: :duplicate_column }
  }

  if not columns.has(:name) or not columns.has(:manager) {
    fail calls.invalid("The first line needs the headings Name and Manager.")
  }

  var rows = List<Row>()
  while reader.next() {
    if reader.row.size != columns.size {
      fail csv.ParseError { line: reader.line, kind: :wrong_cell_count }
    }

    if reader.row.any(it => not it.is_blank()) { rows.push(read_row(reader, columns)) }
  }

  rows
}

fn heading_of(text: Str) -> Heading? { Heading.from_name(unicode.trim(text).lower_ascii()) }

const separators: List<csv.Separator> = [',', '\t', ';', '|']

// An open quotation mark hides the separators after it from csv's guess, so the headings decide.
fn separator_of(text: Str) -> csv.Separator {
  unquoted = text.replace("\"", "")
  first_line = unquoted.lines().first_where(line => not line.is_empty()) else ""
  separators.first_where(separator => {
    columns = first_line.split(separator).list().map(heading_of)
    columns.has(:name) and columns.has(:manager)
  }) else csv.guess_separator(unquoted)
}

// CSV would run such a cell on to the next quotation mark, and lose the people in between.
fn check_no_cell_spans_lines(text: Str, separator: csv.Separator) {
  var repairer = csv.Repairer.new(separator, leniency, text.size), repaired = List<u8>()
  for index, line in text.lines() {
    repairer.add("{line}\n", edit repaired)
    if repairer.is_in_quotes() {
      fail mistake(
        index + 1,
        "A quotation mark opens a cell and isn't closed on that line. A cell can't span lines.",
      )
    }
  }
}

// This reads ahead in a copy of the reader, so that a wrong heading is reported before any mistake
// that it causes in a row.
fn check_nothing_is_dropped(take reader: csv.Reader, headings: [Text], columns: Columns) {
  var first_lines = Map<Int, Int>()  // by column
  while reader.next() {
    for column, text in reader.row {
      is_read = columns.get(column) is some(some(_))
      if not is_read and not text.is_blank() { _ = first_lines.get_or_insert(column, reader.line) }
    }
  }

  if first_lines.is_empty() { return }
  dropped = first_lines.map((column, line) => (column, line)).sorted().map(((column, line)) => {
    heading = headings.get(column) else ""
    if heading.is_blank() { "column {column + 1} (line {line})" } else { "\"{heading}\"" }
  })

  fail calls.invalid(
    "Nobody was added, since the chart has no place for: {dropped.join(", ")}. "
      + "The first line's headings can be Name, Manager, Title, Team and Email."
  )
}

fn read_row(reader: csv.Reader, columns: Columns) -> Row {
  (line, address) = (reader.line, cell(reader, columns, :email))
  profile = Profile {
    name: Name.of(cell(reader, columns, :name))
      else fail mistake(line, "Enter a name of up to 100 characters."),
    title: Label.of(cell(reader, columns, :title))
      else fail mistake(line, "That title is too long."),
    team: Label.of(cell(reader, columns, :team))
      else fail mistake(line, "That team name is too long."),
    email: Email.read(address),
  }

  if profile.email is none and not address.is_blank() {
    fail mistake(line, "That isn't an email address.")
  }

  Row { line, profile, manager: cell(reader, columns, :manager) }
}

fn cell(reader: csv.Reader, columns: Columns, heading: Heading) -> Text {
  column = columns.find(heading) else return ""
  unicode.trim(reader.row[column])
}

fn directory_of(org: Org, rows: [Row]) -> Directory {
  var directory = Directory()
  for saved in org.employees.all() {
    enter(edit directory, saved.value().profile, :on_chart(saved.key()))
  }

  for index, row in rows { enter(edit directory, row.profile, :in_row(index)) }
  directory
}

fn enter(edit directory: Directory, profile: Profile, who: Someone) {
  name = unicode.name_key(profile.name)
  directory.get_or_insert(name, []).push(who)
  if profile.email is some(address) and "{address}" != name {
    directory.get_or_insert("{address}", []).push(who)
  }
}

// This also stops a list that's pasted twice from adding everyone again.
fn check_is_distinct(directory: Directory, row: Row) {
  if row.profile.email is none and directory.get(unicode.name_key(row.profile.name))?.size != 1 {
    fail mistake(row.line, "There's another {row.profile.name}. Give this one an email address.")
  }
}

fn manager_of(directory: Directory, row: Row) -> Someone? {
  if row.manager.is_blank() { return none }
  matches = directory.get(unicode.name_key(row.manager))
    else fail mistake(row.line, "{row.manager} isn't in this list or on the chart.")
  [only] = matches
    else fail mistake(row.line, "There's more than one {row.manager}. Use their email address.")
  only
}
