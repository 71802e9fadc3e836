// One move on the planner's board.
import calls
import icons { Icon }
import widgets/dialog
import widgets/relative_time { RelativeTime }
import ../../src/drafts
import ../../src/plan { PlannedMove }
import ../../src/sending
import ./board_move { BoardMove }
import ./excusing { TeamProgress }
import ./move_forms { heard_warning }
import ./move_summary { MoveSummary }

pub view PlannedMoveCard(move: BoardMove, on.revise) {
  live stage = move.stage()
  planned = move.planned

  <li class="card move" tabindex="-1">
    <MoveSummary brief={planned.brief}>
      <span class="badge {@stage.tone}">{@stage.label}</span>
    </MoveSummary>
    <Facts planned={planned} lockout={move.lockout}/>
    if planned.progress.size > 0 {
      <TeamProgress brief={planned.brief} progress={planned.progress}/>
    }
    talking_points = planned.brief.move.proposal.talking_points
    if not talking_points.is_blank() {
      <details><summary>"Talking points"</summary><p>{talking_points}</p></details>
    }
    <Buttons planned={planned} can_be_sent={move.can_be_sent()} on.revise={on.revise()}/>
  </li>
}

view Facts(planned: PlannedMove, lockout: Text?) {
  manager = planned.brief.manager

  <p class="fact">
    <Icon name={icons.messages_square}/>
    if planned.brief.move.sent_at is none {
      "{manager} will tell them"
    } else {
      "Sent to {manager} to tell them"
    }
  </p>
  if planned.manager_is_untold {
    <p class="fact warning">
      <Icon name={icons.ear}/>"{manager} hasn't heard about their own move yet"
    </p>
  }
  if planned.looped.first() is some(first) {
    <p class="fact danger">
      <Icon name={icons.repeat}/>"Loop: {planned.looped.join(" → ")} → {first}"
    </p>
  } else if not planned.waits_for.is_empty() {
    <p class="fact warning">
      <Icon name={icons.lock}/>
      "Must wait for {planned.waits_for.join(" and ")} to move, since {planned.brief.to.boss} is under {planned.brief.name} today"
    </p>
  } else if planned.follows is some(leader) {
    <p class="fact"><Icon name={icons.corner_down_right}/>"Best after {leader} has heard"</p>
  }
  if lockout is some(reason) {
    <p class="fact warning"><Icon name={icons.triangle_alert}/>{reason}</p>
  }
}

view Buttons(planned: PlannedMove, can_be_sent: Bool, on.revise) {
  live name = planned.brief.name
  live decision = calls.deciding_on(planned.brief.move)

  fn take_back() {
    detail = "{planned.brief.manager} may have had the conversation already, so check with them."
    if await dialog.confirm("Take back {@name}'s move?", detail: detail, accept: "Take it back") {
      await Server.sending.take_back(@decision.seen)
    }
  }

  fn discard() {
    heard = planned.progress.heard
    if await dialog.confirm(
      "Discard {@name}'s move?",
      detail: heard_warning(heard),
      accept: "Discard it",
      is_destructive: true,
    ) {
      await Server.drafts.discard(@decision.seen, warned_of: heard)
    }
  }

  <footer class="row tight">
    if planned.brief.move.sent_at is none {
      if can_be_sent {
        <SendButton moves={[planned]} class="small" aria-label="Send {@name}'s move">
          "Send"
        </SendButton>
      }
      <button class="small ghost end" aria-label="Edit {@name}'s move" on.click={on.revise()}>
        "Edit"
      </button>
      <button class="small ghost" aria-label="Discard {@name}'s move" on.click={await discard()}>
        "Discard"
      </button>
    } else {
      if planned.brief.move.sent_at is some(at) {
        <small class="muted">"Sent "<RelativeTime at={at} is_past={true}/></small>
      }
      <button
        class="small ghost end"
        aria-label="Take back {@name}'s move"
        on.click={await take_back()}
      >
        "Take back"
      </button>
    }
  </footer>
}

pub view SendButton(moves: List<PlannedMove>, children: view(), ...button) {
  live decision = calls.deciding_on(moves.map(planned => planned.brief.move))

  fn send() {
    managers = Set.of(moves.map(planned => planned.brief.manager)).into_list().join(", ")
    warning = if moves.any(planned => planned.wave != 1) {
      "This is ahead of the suggested order. "
    } else {
      ""
    }

    title = "Send {moves.size.with_noun("move", "moves")}?"
    if await dialog.confirm(
      title,
      detail: "{warning}{managers} will be asked to deliver the news.",
      accept: "Send now",
    ) {
      await Server.sending.send(@decision.seen)
    }
  }

  <button on.click={await send()} ...><Icon name={icons.send}/>children()</button>
}
