// The planner's board: every unconfirmed move, in the suggested briefing order.
import icons { Icon }
import router
import ../../src/briefs { Brief }
import ../../src/chart
import ../../src/org { EmployeeId }
import ../../src/plan { PlannedMove }
import ./board_move { BoardMove }
import ./layout { Shell }
import ./move_forms { DraftMove, ReviseMove }
import ./planned_move { PlannedMoveCard, SendButton }

// `draft_for` opens the form for that person.
view PlanScreen(draft_for: EmployeeId? = none) at "/plan" in Shell {
  live cards = await Server.chart.show()
  live overview = await Server.plan.overview()
  live problems = await Server.plan.account_problems()
  live moves = @overview.moves.map(planned => BoardMove(planned, @problems))
  live last_wave = @overview.moves.filter_map(planned => planned.wave).max() else 0
  live looped = @moves.filter(move => move.planned.wave is none)
  var is_drafting = false

  // This is kept here, since a card is drawn afresh whenever it changes wave.
  var revising: Brief? = none

  fn stop_drafting() {
    @is_drafting = false
    if draft_for is not none { router.replace("/plan") }
  }

  <title>"Plan"</title>
  <main class="flow">
    <header>
      <hgroup>
        <h1>"Briefing plan"</h1>
        <p>
          "Only planners see this. Leaders hear first, so nobody joins a team that's about to move."
        </p>
      </hgroup>
      if not @overview.moves.is_empty() {
        <a class="button ghost" href="/plan/outcome">
          <Icon name={icons.eye}/>"Preview the result"
        </a>
      }
      <button on.click={@is_drafting = true}><Icon name={icons.plus}/>"Draft a move"</button>
    </header>
    <StageCounts moves={@moves} announced={@overview.announced}/>
    if @overview.moves.is_empty() {
      <div class="empty">
        <Icon name={icons.waves}/>
        <h2>
          if @overview.announced == 0 { "No moves yet" } else { "Everyone has heard" }
        </h2>
        <p>"Draft a move, and it's put in a wave here. Nobody else sees it until you send it."</p>
      </div>
    }
    if not @looped.is_empty() { <Loops moves={@looped} on.revise={@revising = value}/> }
    for number in 1..=@last_wave {
      <Wave
        number={number}
        moves={@moves.filter(move => move.planned.wave == number)}
        on.revise={@revising = value}
      />
    }
  </main>
  if @is_drafting or draft_for is not none {
    <DraftMove
      cards={@cards}
      person={@cards.first_where(card => card.id == draft_for)}
      on.close={stop_drafting()}
    />
  }
  if @revising is some(opened) {
    // If the move leaves the plan, its form stays open, and saving says what happened.
    latest: read PlannedMove? =
      @overview.moves.first_where(it => it.brief.move.id == opened.move.id)
    <ReviseMove
      brief={latest?.brief else opened}
      heard={latest?.progress.heard else 0}
      cards={@cards}
      on.close={@revising = none}
    />
  }
}

view StageCounts(moves: List<BoardMove>, announced: Int) {
  live stages = moves.map(move => move.stage())

  <dl class="stats">
    <div><dt>"Drafts"</dt><dd>"{@stages.count(stage => stage is :draft)}"</dd></div>
    <div>
      <dt>"Blocked"</dt>
      <dd>"{@stages.count(stage => stage is :waiting | :looped | :locked_out)}"</dd>
    </div>
    <div><dt>"With managers"</dt><dd>"{@stages.count(stage => stage is :sent)}"</dd></div>
    <div><dt>"Announced"</dt><dd>"{announced} of {announced + moves.size}"</dd></div>
  </dl>
}

view Wave(number: Int, moves: List<BoardMove>, on.revise: Brief) {
  live ready = moves.filter(move => move.can_be_sent()).map(move => move.planned)

  <div class="wave" class.current={number == 1} id="wave-{number}">
    <span class="marker" aria-hidden="true">"{number}"</span>
    <div class="row">
      <hgroup>
        <h2>"Wave {number}"</h2>
        <p>
          if number == 1 {
            "Brief these now, in any order."
          } else {
            "Brief these after wave {number - 1}. They move up as people hear."
          }
        </p>
      </hgroup>
      if number == 1 and not @ready.is_empty() {
        <SendButton moves={@ready} class="primary end">"Send {@ready.size} to managers"</SendButton>
      }
    </div>
    <Cards moves={moves} on.revise={on.revise(value)}/>
  </div>
}

view Loops(moves: List<BoardMove>, on.revise: Brief) {
  <div class="wave looped">
    <span class="marker"><Icon name={icons.repeat}/></span>
    <hgroup>
      <h2>"No order works for these"</h2>
      <p>
        "They'd end in a reporting loop. Move someone out of the loop, or discard a move in it."
      </p>
    </hgroup>
    <Cards moves={moves} on.revise={on.revise(value)}/>
  </div>
}

view Cards(moves: List<BoardMove>, on.revise: Brief) {
  <ul class="moves">
    for move in moves key move.planned.brief.move.id {
      <PlannedMoveCard move={move} on.revise={on.revise(move.planned.brief)}/>
    }
  </ul>
}
