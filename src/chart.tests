import test_tabs { css }
import server/scenarios { anonymous }
import ./account { joined, signed_in }
import ./company
import ./main { play }
import ./employees

test "a new server has an empty chart, which a visitor can't see" with scenarios, test_tabs {
  play(() => {
    expect signed_in("admin").open_tab("/").is_visible("Nobody is on the chart yet")
    expect anonymous().send(Server.chart.show()) fails e and e.kind is :signed_out
  })
}

test "an employee sees each head count, and a stranger with an account sees nothing"
    with scenarios {
  play(() => {
    _ = company.set_up()
    expect joined("Gus").send(Server.chart.show()).map(card => card.head_count)
      == [7, 4, 2, 2, 1, 1, 1]
    expect joined("mal").send(Server.chart.show()) fails e and e.kind is :forbidden
  })
}

// ## Through the page

test "the drawing and the outline show each team and its head count" with scenarios, test_tabs {
  play(() => {
    _ = company.set_up()
    tab = joined("Flo").open_tab("/")
    expect tab.texts(css(".drawing .name")) == ["Ada", "Bo", "Di", "Ed", "Cy", "Gus"]
    expect tab.texts(css(".drawing .head-count")) == ["7", "4", "2", "2"]
    expect tab.texts(css("[role=treeitem]")) == ["Ada 7", "Bo 4", "Cy 2"]
    expect tab.is_visible("2 direct reports")
    expect tab.has_text(css("main"), "A head count includes the team's leader.")

    tab.click("Find me")
    expect tab.texts(css(".line-above .name")) == ["Ada", "Bo", "Di"]
    expect tab.texts(css(".line-above .head-count")) == ["7", "4", "2"]
    expect tab.texts(css(".leader .name, .leader .badge")) == ["Flo", "You"]

    tab.type("Find someone", "labs")
    tab.press_in("Find someone", "enter")
    expect tab.texts(css(".leader .name, .report .name")) == ["Cy", "Gus"]
    tab.visit("/?person=99")
    expect tab.texts(css(".leader .name")) == ["Ada"]
  })
}

test "a large team's card lists seven, and counts the rest" with scenarios, test_tabs {
  play(() => {
    planner = company.set_up()
    for number in 1..=9 {
      _ = planner.send(Server.employees.add(company.cy, company.profile("New{number}")))
    }

    tab = planner.open_tab("/")
    tab.click("and 3 more")
    expect tab.is_visible("10 direct reports") and tab.count(css(".report")) == 10
  })
}
