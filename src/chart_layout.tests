// Measures the chart and the preview in Chromium, since the simulated browser has no layout.
import test_tabs { BoundingBox, BrowserTab, css }
import server/scenarios { TestClient }
import ./account { signed_in }
import ./company { choose }
import ./employees
import ./main { play }
import ./sample

with scenarios, test_tabs

fn right(box: BoundingBox) -> F64 { box.x + box.width }
fn bottom(box: BoundingBox) -> F64 { box.y + box.height }
fn middle(box: BoundingBox) -> F64 { box.x + box.width / 2.0 }

fn is_inside(inner: BoundingBox, outer: BoundingBox) -> Bool {
  outer.x <= inner.x
    and right(inner) <= right(outer)
    and outer.y <= inner.y
    and bottom(inner) <= bottom(outer)
}

fn expect_chart_fits(tab: BrowserTab) {
  expect not tab.overflows_horizontally(css("html"))
  expect not tab.overflows_horizontally(css(".drawing, .drawing *"))

  panel = tab.bounding_box(css(".drawing"))
  parts = tab.bounding_boxes(css(".line-above a, .leader, .report, .head-count"))
  expect parts.all(part => is_inside(part, panel))
  expect (middle(tab.bounding_box(css(".leader"))) - middle(panel)).abs() < 1.0
}

// Enters Ada and these rows, and returns the planner.
fn ada_and(rows: [Text]) -> TestClient {
  planner = signed_in("admin")
  text = "Name,Manager,Title,Team\nAda,,,\n{rows.join("\n")}"
  _ = planner.send(Server.employees.add_from_spreadsheet(text))
  planner
}

test "eight reports fit a laptop's window" {
  play(() => {
    names: List<Text> = ["Bo", "Cy", "Di", "Ed", "Flo", "Gus", "Hal", "Ivy"]
    tab = ada_and(names.map(name => "{name},Ada,,")).open_tab("/")
    tab.resize(1280, 800)
    expect_chart_fits(tab)
    expect tab.texts(css(".report .name")) == names
    expect tab.texts(css(".leader .head-count")) == ["9"]
    expect is_inside(tab.bounding_box("Edit Ada"), tab.bounding_box(css(".leader")))
  })
}

test "the sample's chart fits a phone and a tablet" {
  play(() => {
    tab = signed_in("admin").open_tab("/")
    tab.click("Try a sample company")
    for width in [390, 1024] {
      tab.resize(width, 800)
      expect_chart_fits(tab)
      expect tab.texts(css(".leader .name")) == ["Amara Okafor"]
      expect tab.texts(css(".team .head-count")) == ["32", "12", "8", "4", "7"]
    }
  })
}

test "the sample's preview fits a phone" {
  play(() => {
    planner = signed_in("admin")
    planner.send(Server.sample.load())
    tab = planner.open_tab("/plan/outcome")
    tab.resize(390, 800)
    expect_chart_fits(tab)
    expect tab.texts(css(".report .team > span")).map(text => text.lower_ascii())
      == ["engineering", "7 −5", "revenue", "11 +3", "product", "10 +6", "operations", "3 −4"]
  })
}

test "forty reports and the longest names fit the narrowest phone" {
  play(() => {
    long = "W".repeat(100)
    var rows = List.filled_by(39, number => "Report {number},Ada,,")
    rows += ["{long},Ada,{long},{long}", "Zed,{long},,"]
    tab = ada_and(rows).open_tab("/")
    tab.resize(360, 800)
    for name in ["Ada", long, "Zed"] {
      choose(tab, "Find someone", name)
      expect tab.texts(css(".leader .name")) == [name]
      expect_chart_fits(tab)
    }
  })
}
