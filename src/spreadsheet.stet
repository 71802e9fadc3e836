// Reads people from a spreadsheet's pasted cells, or from a CSV. roster.stet puts them on the
// chart.
import calls { CallError }
import csv
import email { Email }
import unicode
import ./org { Label, Name, Profile }

// `manager` is a name or an email address, and is blank for the person at the top.
pub data Row { line: Int, profile: Profile, manager: Text }

// Only the first mistake is reported, and these steps are in the order of their refusals.
pub fn read_rows(text: Str) -> List<Row> {
  plain = with_plain_line_endings(text)
  separator = separator_of(plain)
  check_no_cell_spans_lines(plain, separator)

  // This isn't given `plain`, where a stray CR in a cell would have split its row in two.
  repaired = csv.repair(text, separator, leniency)

  // A named_reader would refuse two blank columns that have the same heading.
  var reader = csv.reader(repaired, separator)
  columns = read_columns(edit reader)
  check_every_cell_has_a_place(copy reader, columns)
  check_headings(columns, reader.line)
  read_people(edit reader, columns)
}

pub fn mistake(line: Int, message: Str) -> CallError { calls.invalid("Line {line}: {message}") }

// ## Lines and cells

// Pasted cells aren't quoted, even if they have quotation marks in them.
const leniency = csv.Leniency { quotes: :allow_stray }

const separators: List<csv.Separator> = [',', '\t', ';', '|']

// This is for the steps that look at a line at a time, which have to number them as csv does. It
// takes CR CR LF for one ending, as in a file whose CR LF was converted a second time.
fn with_plain_line_endings(text: Str) -> Text {
  text.replace("\r\r\n", "\n").replace("\r\n", "\n").replace("\r", "\n")
}

// An open quotation mark hides the separators after it from csv's guess, so the headings decide.
fn separator_of(text: Str) -> csv.Separator {
  unquoted = text.replace("\"", "")
  first_line = unquoted.lines().first_where(line => not line.is_empty()) else ""
  separators.first_where(separator => {
    headings = first_line.split(separator).list().map(heading_of)
    headings.has(:name) and headings.has(:manager)
  }) else csv.guess_separator(unquoted)
}

// CSV would run such a cell on to the next quotation mark, and lose the people in between.
fn check_no_cell_spans_lines(text: Str, separator: csv.Separator) {
  var repairer = csv.Repairer.new(separator, leniency, text.size), repaired = List<u8>()
  for index, line in text.lines() {
    repairer.add("{line}\n", edit repaired)
    if repairer.is_in_quotes() {
      fail mistake(
        index + 1,
        "A quotation mark opens a cell and isn't closed on that line. A cell can't span lines.",
      )
    }
  }
}

// Returns false at the end, and refuses a line that csv can't read.
fn next_line(edit reader: csv.Reader) -> Bool {
  reader.next() catch csv.ParseError(problem) {
    fail mistake(problem.line, "{problem.kind.message()}.")
  }
}

// ## Columns

type Heading = name | manager | title | team | email

// `headings` has none for a column that the chart has no place for.
data Columns { as_written: List<Text>, headings: List<Heading?> }

fn heading_of(text: Str) -> Heading? { Heading.from_name(unicode.trim(text).lower_ascii()) }

fn read_columns(edit reader: csv.Reader) -> Columns {
  if not next_line(edit reader) { return Columns { as_written: [], headings: [] } }
  as_written = reader.row.map(it => Text(unicode.trim(it)))
  headings = as_written.map(heading_of)
  Columns { as_written, headings }
}

// This reads to the end in a copy of the reader, so that a wrong heading is reported before any
// mistake that it causes in a row. A line that csv can't read is found on the way, and comes first.
fn check_every_cell_has_a_place(take reader: csv.Reader, columns: Columns) {
  var first_lines = Map<Int, Int>()  // by column
  while next_line(edit reader) {
    for column, text in reader.row {
      is_read = columns.headings.get(column) is some(some(_))
      if not is_read and not text.is_blank() { _ = first_lines.get_or_insert(column, reader.line) }
    }
  }

  if first_lines.is_empty() { return }
  dropped = first_lines.map((column, line) => (column, line)).sorted().map(((column, line)) => {
    heading = columns.as_written.get(column) else ""
    if heading.is_blank() { "column {column + 1} (line {line})" } else { "\"{heading}\"" }
  })

  fail calls.invalid(
    "Nobody was added, since the chart has no place for: {dropped.join(", ")}. "
      + "The first line's headings can be Name, Manager, Title, Team and Email."
  )
}

fn check_headings(columns: Columns, line: Int) {
  if Heading.all.any(heading => columns.headings.count(it => it == heading) > 1) {
    fail mistake(line, "two columns have the same name.")
  }

  if not columns.headings.has(:name) or not columns.headings.has(:manager) {
    fail calls.invalid("The first line needs the headings Name and Manager.")
  }
}

// ## People

fn read_people(edit reader: csv.Reader, columns: Columns) -> List<Row> {
  var rows = List<Row>()
  while next_line(edit reader) {
    if reader.row.size != columns.headings.size {
      fail mistake(reader.line, "a row has a different number of cells than the header.")
    }

    if reader.row.any(it => not it.is_blank()) { rows.push(read_person(reader, columns)) }
  }

  rows
}

fn read_person(reader: csv.Reader, columns: Columns) -> Row {
  (line, address) = (reader.line, cell(reader, columns, :email))
  profile = Profile {
    name: Name.of(cell(reader, columns, :name))
      else fail mistake(line, "Enter a name of up to 100 characters."),
    title: Label.of(cell(reader, columns, :title))
      else fail mistake(line, "That title is too long."),
    team: Label.of(cell(reader, columns, :team))
      else fail mistake(line, "That team name is too long."),
    email: Email.read(address),
  }

  if profile.email is none and not address.is_blank() {
    fail mistake(line, "That isn't an email address.")
  }

  Row { line, profile, manager: cell(reader, columns, :manager) }
}

fn cell(reader: csv.Reader, columns: Columns, heading: Heading) -> Text {
  column = columns.headings.find(heading) else return ""
  unicode.trim(reader.row[column])
}
