import test_tabs { css }
import server/scenarios { becomes_true }
import ./account { joined }
import ./company { ada, bo, board_counts, choose, cy, di, draft, ed, flo, gus, hand_over, seen }
import ./conversations
import ./main { play }
import ./moves

with scenarios

test "the board puts moves in waves, and they move up as people hear" with test_tabs {
  play(() => {
    planner = company.set_up()
    for (id, new_boss, manager) in [(gus, ed, cy), (bo, di, ada), (flo, cy, di), (di, ada, ada)] {
      draft(planner, id, new_boss, manager)
    }

    tab = planner.open_tab("/plan")
    expect tab.texts(css(".wave h2, .move h3"))
      == ["Wave 1", "Di", "Flo", "Wave 2", "Bo", "Wave 3", "Gus"]
    expect board_counts(tab) == ["3", "1", "0", "0 of 4"]
    expect tab.is_visible("Di hasn't heard about their own move yet")
    expect tab.texts(css("#wave-2 .fact")) == [
      "Leads 3 people today",
      "Ada will tell them",
      "Must wait for Di to move, since Di is under Bo today",
    ]
    expect tab.texts(css("#wave-3 .stop > *")) == ["From", "Cy", "Labs", "To", "Ed", "Sales"]
    expect tab.is_visible("Best after Bo has heard") and not tab.is_visible("Send Bo's move")

    tab.click("Send 2 to managers")
    tab.click("Send now")
    expect tab.texts(css(".move .badge")) == ["With manager", "With manager", "Must wait", "Draft"]
    joined("Ada").send(Server.conversations.confirm(seen(planner, di)))
    expect becomes_true(5s, () => tab.is_visible("Send Bo's move"))
    expect tab.texts(css(".wave h2, .move h3")) == ["Wave 1", "Bo", "Flo", "Wave 2", "Gus"]
    expect board_counts(tab) == ["2", "0", "1", "1 of 4"]
  })
}

test "a loop is flagged until one of its moves is taken back and discarded" with test_tabs {
  play(() => {
    planner = company.set_up()
    draft(planner, bo, gus, ada)
    hand_over(planner, [bo])
    draft(planner, cy, bo, ada)
    tab = planner.open_tab("/plan")
    expect tab.is_visible("Loop: Bo → Gus → Cy → Bo") and not tab.is_visible("Send Cy's move")
    expect board_counts(tab) == ["0", "1", "1", "0 of 2"]

    for button in ["Take back Bo's move", "Take it back", "Discard Bo's move", "Discard it"] {
      tab.click(button)
    }

    expect tab.texts(css(".wave h2, .move h3")) == ["Wave 1", "Cy"]
  })
}

test "a sent move that a draft puts in a loop is still with its manager" with test_tabs {
  play(() => {
    planner = company.set_up()
    draft(planner, ed, gus, bo)
    hand_over(planner, [ed])
    draft(planner, gus, ed, cy)
    tab = planner.open_tab("/plan")
    expect board_counts(tab) == ["0", "1", "1", "0 of 2"]
    expect tab.texts(css(".move h3, .move .badge, .fact.danger"))
      == ["Ed", "With manager", "Loop: Ed → Gus → Ed", "Gus", "Loop", "Loop: Gus → Ed → Gus"]

    joined("Bo").send(Server.conversations.confirm(seen(planner, ed)))
    expect becomes_true(5s, () => board_counts(tab) == ["0", "1", "0", "1 of 2"])
  })
}

test "a sent move is blocked while confirming it would make a loop" with test_tabs {
  play(() => {
    planner = company.set_up()
    for (id, new_boss, manager) in [(gus, ada, cy), (di, gus, cy), (cy, flo, bo)] {
      draft(planner, id, new_boss, manager)
    }

    hand_over(planner, [di, cy])
    tab = planner.open_tab("/plan")
    expect board_counts(tab) == ["1", "0", "2", "0 of 3"]
    joined("Cy").send(Server.conversations.confirm(seen(planner, di)))
    expect becomes_true(5s, () => board_counts(tab) == ["1", "1", "0", "1 of 3"])
    expect tab.texts(css(".move h3, .move .badge")) == ["Gus", "Draft", "Cy", "Must wait"]

    tab.click("Discard Gus's move")
    tab.click("Discard it")
    expect board_counts(tab) == ["0", "1", "0", "1 of 2"]
    expect tab.texts(css(".move h3, .move .badge")) == ["Cy", "Loop"]
  })
}

test "a planner drafts a move, is told of a mistake, and revises it" with test_tabs {
  play(() => {
    tab = company.set_up().open_tab("/plan")
    expect tab.is_visible("No moves yet")
    tab.click("Draft a move")
    choose(tab, "Who moves", "Ed")
    expect tab.value("Manager who tells them") == "Bo"
    choose(tab, "Will report to", "Bo")
    tab.click("Save draft")
    expect tab.is_visible("Ed already reports to Bo.")
    choose(tab, "Will report to", "Cy")
    tab.click("Save draft")
    expect tab.texts(css(".move h3, .stop strong, .fact"))
      == ["Ed", "Bo", "Cy", "Bo will tell them"]

    tab.click("Edit Ed's move")
    choose(tab, "Manager who tells them", "Ada")
    tab.type("New title", "Chemist")
    tab.click("Save draft")
    expect tab.texts(css(".fact")) == ["New title: Chemist", "Ada will tell them"]
  })
}

test "a move can be started from someone's place on the chart" with test_tabs {
  play(() => {
    tab = company.set_up().open_tab("/?person={flo}")
    tab.click("Draft a move")
    expect tab.value("Who moves") == "Flo" and tab.value("Manager who tells them") == "Di"
    choose(tab, "Will report to", "Gus")
    tab.click("Save draft")
    expect tab.address() == "/plan" and tab.texts(css(".move h3")) == ["Flo"]
  })
}

test "the preview has the planned chart, and each head count's change" with test_tabs {
  play(() => {
    planner = company.set_up()
    draft(planner, bo, di, ada)
    draft(planner, di, ada, ada)
    draft(planner, gus, di, ada)
    tab = planner.open_tab("/plan")
    tab.click("Preview the result")
    expect tab.texts(css(".drawing .name")) == ["Ada", "Di", "Bo", "Flo", "Gus", "Cy"]
    expect tab.texts(css(".drawing .head-count")) == ["7", "5 +3", "2 −2", "1 −1"]
    expect tab.count(css(".drawing .badge")) == 3

    draft(planner, ed, flo, ada)
    draft(planner, flo, ed, ada)
    expect becomes_true(5s, () => tab.is_visible("It leaves out 2 moves that would end in a loop."))
    tab.visit("/")
    expect tab.texts(css(".drawing .head-count")) == ["7", "4", "2", "2"]
  })
}

test "an employee who types a planner's address gets a refusal" with test_tabs {
  play(() => {
    draft(company.set_up(), ed, cy, bo)
    tab = joined("Bo").open_tab(each("/plan", "/plan/outcome", "/people"))
    expect tab.is_visible("Go to the chart") and not tab.screen().contains("Ed")
  })
}

test "a planner is warned before sending a move ahead of its wave" with test_tabs {
  play(() => {
    planner = company.set_up()
    draft(planner, di, cy, bo)
    draft(planner, ed, di, bo)
    tab = planner.open_tab("/plan")
    tab.click("Send Di's move")
    expect tab.is_visible("Bo will be asked to deliver the news.")
    tab.click("Cancel")
    tab.click("Send Ed's move")
    expect tab.has_text(css("dialog"), "This is ahead of the suggested order.")
    tab.click("Send now")
    expect tab.texts(css(".move .badge")) == ["Draft", "With manager"]
  })
}

// An earlier release left a move sent when its manager's address was removed.
test "a sent move's manager is locked out if they have no address" {
  var today = Org()
  top = today.add(org.Profile { name: "Ada" }, none)
  mover = today.add(org.Profile { name: "Bo" }, top)
  new_boss = today.add(org.Profile { name: "Cy" }, top)
  move = moves.Pending {
    id: mover,
    proposal: moves.Proposal { new_boss, manager: top },
    sent_at: Moment.epoch(),
  }

  planned =
    place_in_plan(today, waves.new_bosses([move]), briefs.describe(today, [move])[0], Briefing {})
  expect lockouts.reason(planned.brief.manager, planned.manager_has_address, none)
    == "Ada has no email address on the chart, so can't sign in."
}
