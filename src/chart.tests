import test_tabs
import server/scenarios { anonymous }
import ./account { joined, signed_in }
import ./company
import ./main { play }

test "a new server has an empty chart, which a visitor can't see" with scenarios, test_tabs {
  play(() => {
    expect signed_in("admin").open_tab("/").is_visible("Nobody is on the chart yet")
    expect anonymous().send(Server.chart.show()) fails e and e.kind is :signed_out
  })
}

test "an employee sees each head count, and a stranger with an account sees nothing"
    with scenarios {
  play(() => {
    _ = company.set_up()
    expect joined("Gus").send(Server.chart.show()).map(card => card.head_count)
      == [7, 4, 2, 2, 1, 1, 1]
    expect joined("mal").send(Server.chart.show()) fails e and e.kind is :forbidden
  })
}
