// The part of a manager's card where they mark who has been told.
import calls { Seen }
import widgets/dialog
import ../../src/briefing { Member }
import ../../src/conversations { Conversation }
import ../../src/org { EmployeeId }
import ./newcomers { stop_for_newcomers }
import ./team_list { progress_words, StandingBadge, TeamList }

pub view Telling(conversation: Conversation) {
  live team = conversation.team
  live name = conversation.brief.name
  live move = conversation.brief.move
  live may_mark = conversation.is_mover_told and not conversation.is_on_hold
  live reports = reports_by_leader(@team)
  live told = @team.count(member => member.standing is :told)
  live decision = calls.deciding_on(@move)

  fn mark(people: List<EmployeeId>) {
    // allow(unchecked-edit): a team may change as they watch, and only a newcomer stops a press.
    await Server.conversations.mark(@decision.seen, Seen.of(people))
  }

  fn mark_together(people: List<Member>, click: PointerEvent) {
    stop_for_newcomers(@move.id, people, click)
    await mark(people.filter(member => member.standing is not :told).map(member => member.id))
  }

  fn undo_all() {
    if await dialog.confirm(
      "Undo {@name}'s mark?",
      detail: "Nobody can be told before {@name}, so this undoes every mark on their team too.",
      accept: "Undo all marks",
      is_destructive: true,
    ) {
      await Server.conversations.undo_mark(@decision.seen, @move.id)
    }
  }

  <div class="row tight step">
    <h4>"1. Tell {@name}"</h4>
    if conversation.is_mover_told {
      <StandingBadge standing={:told}/>
      <button class="small ghost end" aria-label="Undo {@name}'s mark" on.click={await undo_all()}>
        "Undo"
      </button>
    } else {
      <button
        class="small end"
        aria-label="Mark {@name} as told"
        disabled={conversation.is_on_hold}
        on.click={await mark([@move.id])}
      >
        "Mark told"
      </button>
    }
  </div>
  if not @team.is_empty() {
    <div class="row tight step">
      <div>
        <h4>"2. Tell their team"</h4>
        <small class="progress">
          {progress_words(@told, @team.size, @team.count(member => member.standing is :excused))}
        </small>
      </div>
      <button
        class="small end"
        aria-label="Mark {@name}'s whole team as told"
        disabled={not @may_mark or @told == @team.size}
        on.click={await mark_together(@team, event)}
      >
        "Mark whole team"
      </button>
    </div>
    <TeamList mover={@name} team={@team}>
      view buttons(member) {
        if member.standing is :told {
          <button
            class="small ghost"
            aria-label="Undo {member.name}'s mark"
            on.click={await Server.conversations.undo_mark(@decision.seen, member.id)}
          >
            "Undo"
          </button>
        } else {
          <button
            class="small"
            aria-label="Mark {member.name} as told"
            disabled={not @may_mark}
            on.click={await mark([member.id])}
          >
            "Mark told"
          </button>
        }
        branch = with_everyone_below(member, @reports)
        if branch.size > 1 and branch.any(it => it.standing is not :told) {
          <button
            class="small"
            aria-label="Mark {member.name} and everyone below as told"
            disabled={not @may_mark}
            on.click={await mark_together(branch, event)}
          >
            "With {(branch.size - 1).with_commas()} below"
          </button>
        }
      }
    </TeamList>
  }
}

fn reports_by_leader(team: [Member]) -> Map<EmployeeId, List<Member>> {
  var reports = Map<EmployeeId, List<Member>>()
  for member in team { reports.get_or_insert(member.leader, []).push(member) }
  reports
}

fn with_everyone_below(leader: Member, reports: Map<EmployeeId, List<Member>>) -> List<Member> {
  var found: List<Member> = [leader], next = 0
  while next < found.size {
    if reports.get(found[next].id) is some(below) { found.extend(below) }
    next += 1
  }

  found
}
