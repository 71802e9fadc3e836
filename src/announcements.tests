import calls { Seen }
import test_tabs { css }
import server/scenarios { TestClient, wait }
import ./account { joined }
import ./company {
  ada, bo, board_counts, correct, cy, draft, ed, flo, gus, hand_over, rename, seen,
}
import ./conversations
import ./employees
import ./main { play }

with scenarios

fn announce(planner: TestClient, teller: TestClient, id: EmployeeId, new_boss: EmployeeId) {
  draft(planner, id, new_boss, ada)
  hand_over(planner, [id])
  teller.send(Server.conversations.confirm(seen(planner, id)))
}

test "the list has only the confirmed moves, newest first" with test_tabs {
  play(() => {
    (planner, teller) = (company.set_up(), joined("Ada"))
    draft(planner, flo, cy, bo)
    tab = joined("Flo").open_tab("/announced")
    expect tab.is_visible("Nothing has been announced")
    announce(planner, teller, ed, cy)
    announce(planner, teller, gus, bo)
    tab.reload()
    expect tab.texts(css(".two-lines > *"))
      == ["Gus", "Cy", "Labs", "Bo", "Sales", "Ed", "Bo", "Sales", "Cy", "Labs"]
    expect tab.count(css("td", text: "Ada")) == 2
  })
}

test "an announcement keeps its words when names change and its person leaves" with test_tabs {
  play(() => {
    planner = company.set_up()
    draft(planner, ed, cy, bo, tells_team: true, new_title: "Chemist")
    hand_over(planner, [ed])
    tab = joined("Bo").open_tab("/conversations")
    tab.click("I've told Ed")
    expect tab.has_text(css("dialog"), "Have you told Ed?")
    tab.click("Yes, announce it")
    board = planner.open_tab("/plan")
    expect board.is_visible("Everyone has heard") and board_counts(board)[3] == "1 of 1"

    rename(planner, cy, "Cyd")
    correct(planner, cy, it => it.profile.team = "Research")
    planner.send(Server.employees.remove(ed, Seen.of("Ed")))
    tab.visit("/announced")
    expect tab.texts(css(".two-lines > *")) == ["Ed", "Now Chemist", "Bo", "Sales", "Cy", "Labs"]
    expect tab.count(css("td", text: "Bo")) == 1
  })
}

test "neither a stranger with an account nor someone who has left can read the list" {
  play(() => {
    (planner, leaver) = (company.set_up(), joined("Flo"))
    announce(planner, joined("Ada"), ed, cy)
    expect leaver.send(Server.announcements.newest_first()).size == 1
    planner.send(Server.employees.remove(flo, Seen.of("Flo")))
    for outsider in [leaver, joined("mal")] {
      expect outsider.send(Server.announcements.newest_first()) fails e and e.kind is :forbidden
    }
  })
}

test "the chart points out a move for two weeks, and tells its person" with test_tabs {
  set_time_limit(2m)
  play(() => {
    (planner, teller, mover) = (company.set_up(), joined("Ada"), joined("Ed"))
    announce(planner, teller, gus, bo)
    wait(24h * 15)
    announce(planner, teller, ed, ada)
    announce(planner, teller, ed, cy)
    tab = mover.open_tab("/")
    expect tab.texts(css(".members a:has(.success) .name")) == ["Ed"]
    expect tab.is_visible("Your move to Cy's team has been announced.")
  })
}

test "a title or a team of nothing but invisible spaces is shown as none" with test_tabs {
  play(() => {
    (planner, blank) = (company.set_up(), each("\u{a0}", "\u{200b}"))
    hal = planner.send(Server.employees.add(bo, company.profile("Hal", team: blank)))
    draft(planner, hal, cy, ada, new_title: blank)
    hand_over(planner, [hal])
    joined("Ada").send(Server.conversations.confirm(seen(planner, hal)))

    tab = planner.open_tab("/announced")
    expect tab.texts(css(".two-lines > *")) == ["Hal", "Bo", "Sales", "Cy", "Labs"]
    tab.click("Hal")
    expect tab.texts(css(".leader .team, .leader .name")) == ["Hal"]
  })
}
