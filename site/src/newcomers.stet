// A press for a branch or a whole team mustn't mark someone who joined unseen. So the first one
// that would mark a newcomer is stopped, and names them. A card draws `NewcomerWatch`, and calls
// `stop_for_newcomers` before it marks people together.
import calls
import ../../src/briefing { Member }
import ../../src/conversations { Conversation }
import ../../src/org { EmployeeId }
import ./team_list { some_names }

// By mover, the people who were on the team at first, or whom a notice has pointed out since. This
// is kept apart from the cards and their rows, which come and go as the manager scrolls, searches
// or visits another screen.
var known = Map<EmployeeId, Set<EmployeeId>>()

// By mover, whoever stopped the last press on their card.
var stopped_by = Map<EmployeeId, List<Member>>()

// This draws nothing. It's needed even while the team is empty, since someone may join it.
pub view NewcomerWatch(conversation: Conversation) {
  live move = conversation.brief.move

  task forget_last_press { _ = @stopped_by.swap_remove(@move.id) }

  // Someone who leaves is forgotten, and so is a newcomer if they come back.
  task follow_team {
    run while @move.proposal.tells_team
    restart on conversation.team

    present = Set.of(conversation.team.map(member => member.id))
    @known.get_or_insert(@move.id, present).retain_all(present)
  }
}

// Fails with the notice if this press has to be stopped. `people` has everyone whom its button
// covers, even if they're told already.
pub fn stop_for_newcomers(mover: EmployeeId, people: [Member], click: PointerEvent) {
  edit joined = @stopped_by.get_or_insert(mover, [])

  // The second half of a double click repeats the notice, which nobody has read yet.
  if click.click_count <= 1 or joined.is_empty() {
    joined = if people.size > 1 { point_out(mover, people) } else { [] }
  }

  if not joined.is_empty() {
    fail calls.invalid(
      "Nobody was marked, since {some_names(joined)} joined the team while this page was open. Once they've heard too, press again."
    )
  }
}

// Returns the newcomers whom marking these people would mark. They aren't newcomers after that.
fn point_out(mover: EmployeeId, people: [Member]) -> List<Member> {
  edit familiar = @known.get_or_insert(mover, Set())
  joined = people.filter(member => member.standing is not :told and not familiar.has(member.id))
  familiar.extend(joined.map(member => member.id))
  joined
}
