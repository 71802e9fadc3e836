// The organization chart.
import ../../src/chart
import ./layout { Layout }

view ChartScreen() at "/" in Layout {
  live cards = await Server.chart.show()

  <button on.click={Server.sign_out("/")}>"Sign out"</button>
  if @cards.is_empty() { <h1>"Nobody is on the chart yet"</h1> }
  for card in @cards { <p>{card.name}</p> }
}
