// The chart as it is today. It shows no unconfirmed move to anyone, so a planner can share their
// screen.
import icons { Icon }
import router
import ../../src/account
import ../../src/chart
import ../../src/org { EmployeeId }
import ./employee_forms { EmployeeActions }
import ./explorer { Explorer }
import ./getting_started { EmptyChart, ImportButton, SampleNotice }
import ./layout { Shell }
import ./team_drawing { Marks }

view ChartScreen(person: EmployeeId? = none) at "/" in Shell {
  live me = await Server.account.me()
  live cards = await Server.chart.show()

  <title>"Chart"</title>
  <main class="flow">
    <header>
      <hgroup>
        <h1>"Organization chart"</h1>
        <p>"A move shows here only after that person has heard about it."</p>
      </hgroup>
      if @me.employee is some(id) {
        <a class="button" href="?person={id}"><Icon name={icons.locate_fixed}/>"Find me"</a>
      }
      if @me.is_planner { <ImportButton/> }
    </header>
    if @cards.is_empty() {
      <EmptyChart/>
    } else {
      <Explorer
        cards={@cards}
        person={person}
        marks={Marks { me: @me.employee }}
        on.select={router.step("/?person={value}")}
      >
        view actions(card) {
          if @me.is_planner {
            <EmployeeActions key={card.id} card={card} cards={@cards}/>
          }
        }
      </Explorer>
    }
    if @me.is_planner { <SampleNotice/> }
  </main>
}
