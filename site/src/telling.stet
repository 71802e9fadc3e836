// The part of a manager's card where they mark who has been told.
import calls { Seen }
import widgets/dialog
import ../../src/briefing { Member }
import ../../src/conversations { Conversation }
import ../../src/org { EmployeeId }
import ./newcomers { stop_for_newcomers }
import ./team_list { progress_words, StandingBadge, TeamList }

// A press of a button that covers several people, some of whom may be told already.
data GroupPress { people: List<Member>, click: PointerEvent }

// The calls are all made here, so that every button shares one decision about the move.
pub view Telling(conversation: Conversation) {
  live move = conversation.brief.move
  live decision = calls.deciding_on(@move)

  fn mark(people: List<EmployeeId>) {
    // allow(unchecked-edit): a team may change as they watch, and only a newcomer stops a press.
    await Server.conversations.mark(@decision.seen, Seen.of(people))
  }

  fn mark_together(press: GroupPress) {
    stop_for_newcomers(@move.id, press.people, press.click)
    await mark(press.people.filter(member => member.standing is not :told).map(member => member.id))
  }

  fn undo(person: EmployeeId) { await Server.conversations.undo_mark(@decision.seen, person) }

  fn undo_all() {
    name = copy conversation.brief.name
    if await dialog.confirm(
      "Undo {name}'s mark?",
      detail: "Nobody can be told before {name}, so this undoes every mark on their team too.",
      accept: "Undo all marks",
      is_destructive: true,
    ) {
      await undo(@move.id)
    }
  }

  <MoverStep
    conversation={conversation}
    on.mark={await mark([@move.id])}
    on.undo={await undo_all()}
  />
  if not conversation.team.is_empty() {
    <TeamStep
      conversation={conversation}
      on.mark={await mark([value])}
      on.mark_together={await mark_together(value)}
      on.undo={await undo(value)}
    />
  }
}

view MoverStep(conversation: Conversation, on.mark, on.undo) {
  live name = conversation.brief.name

  <div class="row tight step">
    <h4>"1. Tell {@name}"</h4>
    if conversation.is_mover_told {
      <StandingBadge standing={:told}/>
      <button class="small ghost end" aria-label="Undo {@name}'s mark" on.click={await on.undo()}>
        "Undo"
      </button>
    } else {
      <button
        class="small end"
        aria-label="Mark {@name} as told"
        disabled={conversation.is_on_hold}
        on.click={await on.mark()}
      >
        "Mark told"
      </button>
    }
  </div>
}

view TeamStep(
  conversation: Conversation,
  on.mark: EmployeeId,
  on.mark_together: GroupPress,
  on.undo: EmployeeId,
) {
  live team = conversation.team
  live name = conversation.brief.name
  live may_mark = conversation.is_mover_told and not conversation.is_on_hold
  live reports = reports_by_leader(@team)
  live told = @team.count(member => member.standing is :told)

  <div class="row tight step">
    <div>
      <h4>"2. Tell their team"</h4>
      <small class="progress">
        {progress_words(@told, @team.size, @team.count(member => member.standing is :excused))}
      </small>
    </div>
    <button
      class="small end"
      aria-label="Mark {@name}'s whole team as told"
      disabled={not @may_mark or @told == @team.size}
      on.click={await on.mark_together(GroupPress { people: @team, click: event })}
    >
      "Mark whole team"
    </button>
  </div>
  <TeamList mover={@name} team={@team}>
    view buttons(member) {
      <MemberButtons
        member={member}
        branch={with_everyone_below(member, @reports)}
        may_mark={@may_mark}
        on.mark={await on.mark(member.id)}
        on.mark_together={await on.mark_together(value)}
        on.undo={await on.undo(member.id)}
      />
    }
  </TeamList>
}

// `branch` is this member and everyone below them.
view MemberButtons(
  member: Member,
  branch: List<Member>,
  may_mark: Bool,
  on.mark,
  on.mark_together: GroupPress,
  on.undo,
) {
  if member.standing is :told {
    <button class="small ghost" aria-label="Undo {member.name}'s mark" on.click={await on.undo()}>
      "Undo"
    </button>
  } else {
    <button
      class="small"
      aria-label="Mark {member.name} as told"
      disabled={not may_mark}
      on.click={await on.mark()}
    >
      "Mark told"
    </button>
  }
  if branch.size > 1 and branch.any(it => it.standing is not :told) {
    <button
      class="small"
      aria-label="Mark {member.name} and everyone below as told"
      disabled={not may_mark}
      on.click={await on.mark_together(GroupPress { people: branch, click: event })}
    >
      "With {(branch.size - 1).with_commas()} below"
    </button>
  }
}

fn reports_by_leader(team: [Member]) -> Map<EmployeeId, List<Member>> {
  var reports = Map<EmployeeId, List<Member>>()
  for member in team { reports.get_or_insert(member.leader, []).push(member) }
  reports
}

fn with_everyone_below(leader: Member, reports: Map<EmployeeId, List<Member>>) -> List<Member> {
  var found: List<Member> = [leader], next = 0
  while next < found.size {
    if reports.get(found[next].id) is some(below) { found.extend(below) }
    next += 1
  }

  found
}
