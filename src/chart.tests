import test_tabs
import server/scenarios { anonymous }
import ./account { signed_in }
import ./main { play }

test "a new server has an empty chart, which a visitor can't see" with scenarios, test_tabs {
  play(() => {
    expect signed_in("admin").open_tab("/").is_visible("Nobody is on the chart yet")
    expect anonymous().send(Server.chart.show()) fails e and e.kind is :signed_out
  })
}
