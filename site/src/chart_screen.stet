// The chart as it is today. It draws no unconfirmed move, even for a planner, though correcting
// or removing someone may mention one.
import icons { Icon }
import router
import ../../src/account
import ../../src/announcements
import ../../src/chart
import ../../src/org { EmployeeId }
import ./employee_forms { EmployeeActions }
import ./explorer { Explorer }
import ./getting_started { EmptyChart, ImportButton, SampleNotice }
import ./layout { Shell }
import ./team_drawing { Highlights }

const news_lasts = 24h * 14

view ChartScreen(person: EmployeeId? = none) at "/" in Shell {
  live me = await Server.account.me()
  live cards = await Server.chart.show()
  live changes = await Server.announcements.newest_first()
  var opened_at = Clock.now()
  live news = @changes.filter(change => @opened_at - change.at < news_lasts)
  live highlights = Highlights {
    me: @me.employee,
    moved: Set.of(@news.map(change => change.employee)),
  }

  <title>"Chart"</title>
  <main class="flow">
    <header>
      <hgroup>
        <h1>"Organization chart"</h1>
        <p>
          "A move shows here only after that person has heard about it. A head count includes the team's leader."
        </p>
      </hgroup>
      if @me.employee is some(id) {
        <a class="button" href="?person={id}"><Icon name={icons.locate_fixed}/>"Find me"</a>
      }
      if @me.is_planner { <ImportButton/> }
    </header>
    if @news.first_where(change => change.employee == @me.employee) is some(mine) {
      <p class="alert success">
        <Icon name={icons.megaphone}/>"Your move to {mine.to.boss}'s team has been announced."
      </p>
    }
    if @cards.is_empty() {
      <EmptyChart/>
    } else {
      <Explorer
        cards={@cards}
        person={person}
        highlights={@highlights}
        on.select={router.step("/?person={value}")}
      >
        view actions(card) {
          if @me.is_planner {
            <EmployeeActions key={card.id} card={card} cards={@cards}/>
          }
        }
      </Explorer>
    }
    if @me.is_planner { <SampleNotice/> }
  </main>
}
