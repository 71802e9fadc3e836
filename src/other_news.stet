// The notes on a team's list, for people who won't simply go with its leader.
import ./org { EmployeeId, Org }
import ./waves { NewBosses }

pub type Note = own_move(new_boss: Text) | goes_with(leader: Text)

// A note gives away the move that it's about, so `plan` has only those that its reader may see.
pub fn notes_below(org: Org, plan: NewBosses, mover: EmployeeId) -> Map<EmployeeId, Note> {
  var notes = Map<EmployeeId, Note>()

  // Each person comes after their boss, whose note is therefore settled.
  for id in org.everyone_below(mover) {
    if plan.get(id) is some(new_boss) {
      notes[id] = :own_move(org.name_of(new_boss))
    } else if org.get(id).boss is some(boss) and notes.get(boss) is some(above) {
      notes[id] = if above is :own_move(_) { :goes_with(org.name_of(boss)) } else { above }
    }
  }

  notes
}
