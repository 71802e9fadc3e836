// The organization chart.
import ../../src/chart
import ./layout { Shell }

view ChartScreen() at "/" in Shell {
  live cards = await Server.chart.show()

  if @cards.is_empty() { <h1>"Nobody is on the chart yet"</h1> }
  for card in @cards { <p>{card.name}</p> }
}
