// How a planner keeps the chart as it is today. Everyone sees these changes at once.
import calls { Edit, Seen }
import email { Email }
import text_search
import unicode
import server/backend { Staff, Tx }
import ./access
import ./moves
import ./org { Employee, EmployeeId, Profile }
import ./roles
import ./roster
import ./sample
import ./sending
import ./state { State }

pub data Boss { id: EmployeeId }
pub data Details { profile: Profile, boss: Boss? }

fn Details.new(employee: Employee) -> Details {
  Details { profile: employee.profile, boss: employee.boss.map(id => Boss { id }) }
}

export query details(_: Staff, db: State, id: EmployeeId) -> Details { Details(db.org.get(id)) }

// How many moves a new address would take back. This isn't in Details, where sending one would
// count as someone else's edit.
export query sent_count(staff: Staff, db: State, id: EmployeeId) -> Int {
  access.moves_sent_to(db, staff, id).size
}

// What tells someone from the others who have their name. `boss` is a name.
pub data Namesake { id: EmployeeId, boss: Text?, email: Email? }

export query namesakes(_: Staff, db: State) -> List<Namesake> {
  var by_name = Map<Text, List<EmployeeId>>()
  for row in db.org.employees.all() {
    by_name.get_or_insert(plain_name(row.value().profile.name), []).push(row.key())
  }

  by_name.values().filter(ids => ids.size > 1).flat_map(ids => ids.map(id => {
    Employee { profile, boss } = db.org.get(id)
    Namesake { id, boss: boss.map(it => db.org.name_of(it)), email: profile.email }
  }))
}

// Leaves out case and accents, and spacing too, since a page doesn't show that.
fn plain_name(name: Str) -> Text {
  unicode.words(text_search.fold(unicode.name_key(name))).join(" ")
}

export mutation add(_: Staff, edit db: State, boss: EmployeeId?, profile: Profile) -> EmployeeId {
  db.org.add(profile, boss)
}

export mutation correct(
  staff: Staff,
  edit db: State,
  id: EmployeeId,
  change: Edit<Details>,
) -> Details {
  saved = Details(db.org.get(id))
  wanted = change.over(saved)
  if wanted.profile.title != saved.profile.title
      and access.find_pending(db, access.planner(staff), id) is some(move)
      and not move.proposal.new_title.is_blank() {
    fail calls.invalid(
      "{saved.profile.name}'s planned move has a new title, so only that can change their title."
    )
  }

  if wanted.boss != saved.boss {
    if db.moves.has(id) {
      fail calls.invalid(
        "{saved.profile.name} has a planned move, so only that can change who they report to."
      )
    }

    db.org.set_boss(id, wanted.boss?.id else fail calls.invalid("Choose who they report to."))
  }

  db.org.set_profile(id, wanted.profile)

  // Whoever has the new address wasn't sent these.
  if wanted.profile.email != saved.profile.email { sending.take_back_all(staff, edit db, id) }

  wanted
}

export mutation remove(_: Staff, edit db: State, edit tx: Tx, id: EmployeeId, name: Seen<Text>) {
  name.check_unchanged(db.org.name_of(id))
  if moves.involve(db.moves, id) {
    fail calls.invalid("{name.value} is part of a planned move. Change the plan first.")
  }

  // A planner needn't be on the chart, so taking one off it wouldn't end their access.
  if db.org.get(id).profile.email is some(address)
      and tx.members.by_name("{address}") is some(member)
      and roles.is_planner(member.role)
      and not member.disabled {
    fail calls.invalid(
      "{name.value} is a planner, and would still see the chart and the plan. Demote or disable them under Accounts first."
    )
  }

  db.org.remove(id)
  if db.is_sample and db.org.employees.size() == 0 { sample.clear(edit db) }
}

// If any row has a mistake, nobody is added.
export mutation add_from_spreadsheet(_: Staff, edit db: State, rows: Text) -> Int {
  roster.add_all(edit db.org, rows)
}
