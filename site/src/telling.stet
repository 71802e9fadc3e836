// The part of a manager's card where they mark who has been told.
import calls { Seen }
import widgets/dialog
import ../../src/briefing { Member }
import ../../src/conversations { Conversation }
import ../../src/moves { Pending }
import ../../src/org { EmployeeId }
import ./team_list { progress_words, StandingBadge, TeamList }

pub view Telling(conversation: Conversation) {
  live team = conversation.team
  live name = conversation.brief.name
  live move = conversation.brief.move
  live may_mark = conversation.is_mover_told and not conversation.is_on_hold
  live reports = reports_by_leader(@team)
  live told = @team.count(member => member.standing is :told)
  live decision = calls.deciding_on(@move)

  fn undo_all() {
    if await dialog.confirm(
      "Undo {@name}'s mark?",
      detail: "Nobody can be told before {@name}, so this undoes every mark on their team too.",
      accept: "Undo all marks",
      is_destructive: true,
    ) {
      await Server.conversations.undo_mark(@decision.seen, @move.id)
    }
  }

  <div class="row tight step">
    <h4>"1. Tell {@name}"</h4>
    if conversation.is_mover_told {
      <StandingBadge standing={:told}/>
      <button class="small ghost end" aria-label="Undo {@name}'s mark" on.click={await undo_all()}>
        "Undo"
      </button>
    } else {
      <MarkButton
        move={@move}
        people={[@move.id]}
        class="small end"
        aria-label="Mark {@name} as told"
        disabled={conversation.is_on_hold}
      >
        "Mark told"
      </MarkButton>
    }
  </div>
  if not @team.is_empty() {
    <div class="row tight step">
      <div>
        <h4>"2. Tell their team"</h4>
        <small class="progress">
          {progress_words(@told, @team.size, @team.count(member => member.standing is :excused))}
        </small>
      </div>
      <MarkButton
        move={@move}
        people={@team.map(member => member.id)}
        class="small end"
        aria-label="Mark {@name}'s whole team as told"
        disabled={not @may_mark or @told == @team.size}
      >
        "Mark whole team"
      </MarkButton>
    </div>
    <TeamList mover={@name} team={@team}>
      view buttons(member) {
        if member.standing is :told {
          <button
            class="small ghost"
            aria-label="Undo {member.name}'s mark"
            on.click={await Server.conversations.undo_mark(@decision.seen, member.id)}
          >
            "Undo"
          </button>
        } else {
          <MarkButton
            move={@move}
            people={[member.id]}
            class="small"
            aria-label="Mark {member.name} as told"
            disabled={not @may_mark}
          >
            "Mark told"
          </MarkButton>
        }
        branch = with_everyone_below(member, @reports)
        if branch.size > 1 and branch.any(it => it.standing is not :told) {
          <MarkButton
            move={@move}
            people={branch.map(it => it.id)}
            class="small"
            aria-label="Mark {member.name} and everyone below as told"
            disabled={not @may_mark}
          >
            "With {(branch.size - 1).with_commas()} below"
          </MarkButton>
        }
      }
    </TeamList>
  }
}

// If someone has joined `people` while it was on the screen, the first press says so and marks
// nobody.
view MarkButton(move: Pending, people: List<EmployeeId>, children: view(), ...button) {
  live decision = calls.deciding_on(move)
  live listed = calls.deciding_on(people)

  <button on.click={await Server.conversations.mark(@decision.seen, @listed.seen)} ...>
    children()
  </button>
}

fn reports_by_leader(team: [Member]) -> Map<EmployeeId, List<Member>> {
  var reports = Map<EmployeeId, List<Member>>()
  for member in team { reports.get_or_insert(member.leader, []).push(member) }
  reports
}

fn with_everyone_below(leader: Member, reports: Map<EmployeeId, List<Member>>) -> List<Member> {
  var found: List<Member> = [leader], next = 0
  while next < found.size {
    if reports.get(found[next].id) is some(below) { found.extend(below) }
    next += 1
  }

  found
}
