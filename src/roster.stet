// Adds people to the chart from a spreadsheet's rows, which may come in any order.
import unicode
import ./org { EmployeeId, Org, Profile }
import ./spreadsheet { mistake, Row }

type Someone = on_chart(EmployeeId) | in_row(Int)

// Everyone who goes by each name or address.
type Directory = Map<Text, List<Someone>>

// Returns how many people were added. A mistake in reading any row comes before one in placing it.
pub fn add_all(edit org: Org, text: Str) -> Int {
  rows = spreadsheet.read_rows(text)
  directory = directory_of(org, rows)

  // A row is ready once its manager is on the chart. Until then it waits under that manager's row.
  var ready = Deque<(Int, EmployeeId?)>(), waiting = Map<Int, List<Int>>()
  for index, row in rows {
    check_is_distinct(directory, row)
    match manager_of(directory, row) {
      none => ready.push_back((index, none))
      some(:on_chart(boss)) => ready.push_back((index, boss))
      some(:in_row(other)) => waiting.get_or_insert(other, []).push(index)
    }
  }

  while ready.pop_front() is some((index, boss)) {
    invariant org.only_adds_to(old org)

    id = org.add(rows[index].profile, boss) catch refusal {
      fail mistake(rows[index].line, refusal.message)
    }

    for report in waiting.swap_remove(index) else [] { ready.push_back((report, id)) }
  }

  if waiting.keys().min() is some(stuck) {
    fail mistake(
      rows[stuck].line,
      "The managers above {rows[stuck].profile.name} go round in a loop.",
    )
  }

  rows.size
}

fn directory_of(org: Org, rows: [Row]) -> Directory {
  var directory = Directory()
  for saved in org.employees.all() {
    enter(edit directory, saved.value().profile, :on_chart(saved.key()))
  }

  for index, row in rows { enter(edit directory, row.profile, :in_row(index)) }
  directory
}

fn enter(edit directory: Directory, profile: Profile, who: Someone) {
  name = unicode.name_key(profile.name)
  directory.get_or_insert(name, []).push(who)
  if profile.email is some(address) and "{address}" != name {
    directory.get_or_insert("{address}", []).push(who)
  }
}

// This also stops a list that's pasted twice from adding everyone again.
fn check_is_distinct(directory: Directory, row: Row) {
  if row.profile.email is none and directory.get(unicode.name_key(row.profile.name))?.size != 1 {
    fail mistake(row.line, "There's another {row.profile.name}. Give this one an email address.")
  }
}

fn manager_of(directory: Directory, row: Row) -> Someone? {
  if row.manager.is_blank() { return none }
  matches = directory.get(unicode.name_key(row.manager))
    else fail mistake(row.line, "{row.manager} isn't in this list or on the chart.")
  [only] = matches
    else fail mistake(row.line, "There's more than one {row.manager}. Use their email address.")
  only
}
