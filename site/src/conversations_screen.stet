// The moves that a manager has been sent to deliver.
import calls
import icons { Icon }
import widgets/dialog
import widgets/relative_time { RelativeTime }
import widgets/toasts
import ../../src/conversations { Conversation }
import ./layout { Shell }
import ./move_summary { MoveSummary }
import ./newcomers { NewcomerWatch }
import ./telling { Telling }

view ConversationsScreen() at "/conversations" in Shell {
  live mine = await Server.conversations.mine()

  <title>"Conversations"</title>
  <main class="flow">
    <header>
      <hgroup>
        <h1>"Your conversations"</h1>
        <p>
          "Tell each person face to face, and then confirm it here. Until then, only you and the planners know."
        </p>
      </hgroup>
    </header>
    if @mine.is_empty() {
      <div class="empty">
        <Icon name={icons.messages_square}/>
        <h2>"You have nobody to tell"</h2>
        <p>"If a planner asks you to deliver a move, it will be here."</p>
      </div>
    }
    <ul class="moves conversations">
      for conversation in @mine key conversation.brief.move.id {
        <ConversationCard conversation={conversation}/>
      }
    </ul>
  </main>
}

view ConversationCard(conversation: Conversation) {
  live brief = conversation.brief
  live talking_points = @brief.move.proposal.talking_points
  live has_team = not conversation.team.is_empty()
  live left = conversation.team.count(member => member.standing is :left)
  live decision = calls.deciding_on(@brief.move)

  fn confirm() {
    name = copy @brief.name
    detail = "Everyone will then see that {name} reports to {@brief.to.boss}. This can't be undone."
    if await dialog.confirm(
      if @has_team { "Have {name} and their team heard?" } else { "Have you told {name}?" },
      detail: detail,
      accept: "Yes, announce it",
      decline: "Not yet",
    ) {
      await Server.conversations.confirm(@decision.seen)
      toasts.show("{name}'s move is now on the chart.", kind: :success)
    }
  }

  <li class="card move" tabindex="-1">
    <NewcomerWatch conversation={conversation}/>
    <MoveSummary brief={@brief}>
      if conversation.is_on_hold {
        <span class="badge warning">"On hold"</span>
      } else if @left > 0 {
        <span class="badge primary">"{@left.with_commas()} left"</span>
      } else {
        <span class="badge success">"Ready"</span>
      }
    </MoveSummary>
    if not @talking_points.is_blank() {
      <div class="talking-points">
        <small class="muted">"Talking points"</small><p>{@talking_points}</p>
      </div>
    }
    if conversation.is_on_hold {
      <p class="fact warning">
        <Icon name={icons.lock}/>
        "Wait for now. {@brief.to.boss} is under {@brief.name} on the chart, so this would make a reporting loop."
      </p>
    }

    // The mover's mark can still be undone once their team has gone.
    if @has_team or conversation.is_mover_told { <Telling conversation={conversation}/> }
    <footer class="row">
      if not conversation.is_on_hold {
        <button class="primary" disabled={@left > 0} on.click={await confirm()}>
          <Icon name={icons.check}/>
          if @has_team { "Confirm {@brief.name}'s move" } else { "I've told {@brief.name}" }
        </button>
      }
      if @brief.move.sent_at is some(at) {
        <small class="muted end">"Sent to you "<RelativeTime at={at} is_past={true}/></small>
      }
    </footer>
  </li>
}
