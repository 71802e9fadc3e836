// The chart as it will be when the plan is done.
import icons { Icon }
import router
import ../../src/chart { Card }
import ../../src/org { EmployeeId }
import ../../src/plan
import ./explorer { Explorer }
import ./layout { Shell }
import ./team_drawing { Highlights }

view OutcomeScreen(person: EmployeeId? = none) at "/plan/outcome" in Shell {
  live today = await Server.chart.show()
  live outcome = await Server.plan.outcome()

  <title>"After the plan"</title>
  <main class="flow">
    <header>
      <hgroup>
        <h1>"After the plan"</h1><p>"Each head count shows how far it is from today's."</p>
      </hgroup>
      <a class="button" href="/plan"><Icon name={icons.arrow_left}/>"Back to the plan"</a>
    </header>
    <p class="alert warning">
      <Icon name={icons.eye_off}/>
      "This has moves that people haven't heard about. Take care who sees your screen."
    </p>
    if @outcome.left_out > 0 {
      <p class="alert danger">
        <Icon name={icons.repeat}/>
        "It leaves out {@outcome.left_out.with_noun("move", "moves")} that would end in a loop."
      </p>
    }
    <Explorer
      cards={@outcome.cards}
      person={person}
      highlights={differences(@today, @outcome.cards)}
      on.select={router.step("/plan/outcome?person={value}")}
    />
  </main>
}

fn differences(today: [Card], planned: [Card]) -> Highlights {
  by_id = Map.of(today, card => (card.id, card))
  var highlights = Highlights {}
  for card in planned {
    current = by_id.get(card.id) else continue
    if card.boss != current.boss { highlights.moved.put(card.id) }
    highlights.growth[card.id] = card.head_count - current.head_count
  }

  highlights
}
