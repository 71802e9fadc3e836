// Measures the chart and the preview in Chromium, since the simulated browser has no layout.
import random
import test_tabs { BoundingBox, BrowserTab, css, role, wait }
import server/scenarios { TestClient, anonymous, checkpoint }
import ./account { mailed_code, signed_in }
import ./account_admin
import ./company { choose, draft, hand_over, profile, seen }
import ./conversations
import ./employees
import ./main { play }
import ./org { EmployeeId, Profile }
import ./reset
import ./sample

with scenarios, test_tabs

fn right(box: BoundingBox) -> F64 { box.x + box.width }
fn bottom(box: BoundingBox) -> F64 { box.y + box.height }
fn middle(box: BoundingBox) -> F64 { box.x + box.width / 2.0 }

fn is_inside(inner: BoundingBox, outer: BoundingBox) -> Bool {
  outer.x <= inner.x
    and right(inner) <= right(outer)
    and outer.y <= inner.y
    and bottom(inner) <= bottom(outer)
}

fn expect_chart_fits(tab: BrowserTab) {
  expect not tab.overflows_horizontally(css("html"))
  expect not tab.overflows_horizontally(css(".drawing, .drawing *"))

  panel = tab.bounding_box(css(".drawing"))
  parts = tab.bounding_boxes(css(".line-above a, .leader, .report, .head-count"))
  expect parts.all(part => is_inside(part, panel))
  expect (middle(tab.bounding_box(css(".leader"))) - middle(panel)).abs() < 1.0
}

// Enters Ada and these rows, and returns the planner.
fn ada_and(rows: [Text]) -> TestClient {
  planner = signed_in("admin")
  text = "Name,Manager,Title,Team\nAda,,,\n{rows.join("\n")}"
  _ = planner.send(Server.employees.add_from_spreadsheet(text))
  planner
}

test "eight reports fit a laptop's window" {
  play(() => {
    names: List<Text> = ["Bo", "Cy", "Di", "Ed", "Flo", "Gus", "Hal", "Ivy"]
    tab = ada_and(names.map(name => "{name},Ada,,")).open_tab("/")
    tab.resize(1280, 800)
    expect_chart_fits(tab)
    expect tab.texts(css(".report .name")) == names
    expect tab.texts(css(".leader .head-count")) == ["9"]
    expect is_inside(tab.bounding_box("Edit Ada"), tab.bounding_box(css(".leader")))
  })
}

test "the sample's chart fits a phone and a tablet" {
  play(() => {
    tab = signed_in("admin").open_tab("/")
    tab.click("Try a sample company")
    for width in [390, 1024] {
      tab.resize(width, 800)
      expect_chart_fits(tab)
      expect tab.texts(css(".leader .name")) == ["Amara Okafor"]
      expect tab.texts(css(".team .head-count")) == ["32", "12", "8", "4", "7"]
    }
  })
}

test "the sample's preview fits a phone" {
  play(() => {
    planner = signed_in("admin")
    planner.send(Server.sample.load())
    tab = planner.open_tab("/plan/outcome")
    tab.resize(390, 800)
    expect_chart_fits(tab)
    expect tab.texts(css(".report .team > span")).map(text => text.lower_ascii())
      == ["engineering", "7 −5", "revenue", "11 +3", "product", "10 +6", "operations", "3 −4"]
  })
}

test "forty reports and the longest names fit the narrowest phone" {
  play(() => {
    long = "W".repeat(100)
    var rows = List.filled_by(39, number => "Report {number},Ada,,")
    rows += ["{long},Ada,{long},{long}", "Zed,{long},,"]
    tab = ada_and(rows).open_tab("/")
    tab.resize(360, 800)
    for name in ["Ada", long, "Zed"] {
      choose(tab, "Find someone", name)
      expect tab.texts(css(".leader .name")) == [name]
      expect_chart_fits(tab)
    }
  })
}

// ## Any company in any window

type Wording = short | many_words | one_long_word

// Pads `start` to the longest text that the app accepts, unless the wording is short.
fn Wording.of(self, start: Str) -> Text {
  match self {
    :short => Text(start)
    :many_words => Text("{start}{" Wide".repeat(20)}".first_bytes(100))
    :one_long_word => "{start}{"W".repeat(100 - start.size)}"
  }
}

data Wordings { name: Wording, title: Wording, team: Wording }

fn hire(planner: TestClient, boss: EmployeeId?, name: Str, wordings: Wordings) -> EmployeeId {
  planner.send(Server.employees.add(boss, Profile {
    ..profile(name),
    name: wordings.name.of(name),
    title: wordings.title.of("Title"),
    team: wordings.team.of(""),
  }))
}

// Starts a chart of three, and returns the person whose page has the most on it: a planner with a
// move of their own announced, and a conversation to hold about another.
fn busiest_viewer(wordings: Wordings) -> TestClient {
  (admin, since) = (signed_in("admin"), checkpoint())
  admin.send(Server.account_admin.invite(wordings.name.of("Cy"), "cy@example.com", :planner))
  anonymous().send(Server.reset.set_password(mailed_code("cy", since), "a-password"))

  top = hire(admin, none, "Admin", wordings)
  bo = hire(admin, top, "Bo", wordings)
  cy = hire(admin, bo, "Cy", wordings)
  draft(admin, cy, top, top)
  hand_over(admin, [cy])
  admin.send(Server.conversations.confirm(seen(admin, cy)))
  draft(admin, bo, cy, cy)
  hand_over(admin, [bo])
  signed_in("cy")
}

// The reports share a frame under the leader, and fill it row by row.
fn expect_reports_in_order(tab: BrowserTab) {
  if tab.count(css(".report")) == 0 { return }
  (frame, cards) = (tab.bounding_box(css(".reports")), tab.bounding_boxes(css(".report")))
  leader = tab.bounding_box(css(".leader"))
  expect bottom(leader) < frame.y and (middle(leader) - middle(frame)).abs() < 1.0
  expect cards.all(card => is_inside(card, frame))
  for index in 1..cards.size {
    (earlier, card) = (cards[index - 1], cards[index])
    expect (card.y == earlier.y and card.x > right(earlier)) or card.y > bottom(earlier)
  }
}

// A run takes seconds, so this draws from a dozen seeds, where parameters would get 200 runs.
test "any team fits any window, on the chart and in the preview" {
  set_time_limit(120s)
  seed = each(0..12)
  play(() => {
    var rng = random.new(seed)
    wordings = List.filled_by(3 + rng.below(40), _ => Wordings {
      name: Wording.all[rng.below(3)],
      title: Wording.all[rng.below(3)],
      team: Wording.all[rng.below(3)],
    })

    // Few managers make wide teams, and many make long lines.
    (viewer, managers) = (busiest_viewer(wordings[0]), 1 + rng.below(12))
    for count in 3..wordings.size {
      _ = hire(viewer, 1 + rng.below(min(managers, count)), "P{count}", wordings[count])
    }

    tab = viewer.open_tab("/")
    for person in [1, 3, 1 + rng.below(wordings.size)] {
      for screen in ["/", "/plan/outcome"] {
        tab.visit("{screen}?person={person}")

        // Room is tight again at 769, where the outline appears and the links join the top bar.
        for width in [360, 361 + rng.below(408), 769, 770 + rng.below(1200)] {
          tab.resize(width, 800)
          expect_chart_fits(tab)
          expect_reports_in_order(tab)
        }
      }
    }
  })
}

const unbroken = Wordings { name: :one_long_word, title: :one_long_word, team: :one_long_word }

test "the longest names fit every screen" {
  play(() => {
    tab = busiest_viewer(unbroken).open_tab("/")
    for screen in ["", "announced", "conversations", "plan", "plan/outcome", "people", "account"] {
      tab.visit("/{screen}")
      for width in [360, 769, 1280] {
        tab.resize(width, 800)
        expect not tab.overflows_horizontally(css("html"))
      }
    }
  })
}

test "the longest names fit the outline, and what opens over the chart" {
  play(() => {
    tab = busiest_viewer(unbroken).open_tab("/?person=2")
    expect not tab.overflows_horizontally(css("[role=tree], [role=treeitem]"))

    tab.resize(360, 800)
    tab.hover(css(".line-above .head-count"))
    wait(2s)
    expect not tab.overflows_horizontally(role(:tooltip))
    tab.type("Find someone", "Bo")
    expect not tab.overflows_horizontally(css("[role=listbox], [role=option]"))
    tab.press("escape")
    tab.click("Remove {unbroken.name.of("Bo")}")
    expect not tab.overflows_horizontally(css("dialog"))
  })
}
