// People who join a team while its manager's page is open.
import calls { Seen }
import test_tabs { BrowserTab, css, role, wait }
import server/scenarios { TestClient }
import ./company { bo, di, flo, mark, profile, send_team_move }
import ./employees
import ./main { play }
import ./org { EmployeeId }

with scenarios, test_tabs

const whole_team = "Mark Bo's whole team as told"
const dis_branch = "Mark Di and everyone below as told"

fn progress(tab: BrowserTab) -> Text { tab.texts(css(".progress")).join(" / ") }

fn notice(tab: BrowserTab) -> Text { tab.texts(role(:alert)).join(" ") }

// This waits until an open page has heard.
fn hire(planner: TestClient, boss: EmployeeId, name: Str) -> EmployeeId {
  id = planner.send(Server.employees.add(boss, profile(name)))
  wait(3s)
  id
}

fn add_people(planner: TestClient, boss: Str, count: Int) {
  people = List.filled_by(count, n => "Person {n},{boss}").join("\n")
  _ = planner.send(Server.employees.add_from_spreadsheet("Name,Manager\n{people}"))
}

test "someone who joins while a search hides their branch stops its first press" {
  play(() => {
    (planner, manager) = send_team_move()
    add_people(planner, "Bo", 8)
    tab = manager.open_tab("/conversations")
    tab.click("Mark Bo as told")
    tab.type("Find in Bo's team", "Ed")
    _ = hire(planner, flo, "Hal")
    tab.type("Find in Bo's team", "Di")
    tab.click(dis_branch)
    expect progress(tab) == "0 of 12 told" and notice(tab).contains("Hal")
    tab.click(dis_branch)
    expect progress(tab) == "3 of 12 told" and notice(tab) == ""
    tab.click(whole_team)
    expect progress(tab) == "12 of 12 told"
  })
}

test "so does someone who joins while their branch is scrolled out of view" {
  set_time_limit(2m)
  play(() => {
    (planner, manager) = send_team_move()
    add_people(planner, "Bo", 300)
    tab = manager.open_tab("/conversations")
    tab.click("Mark Bo as told")
    tab.scroll_by(css(".team-list"), 0.0, 6_000.0)
    wait(1s)
    expect not tab.is_visible(dis_branch)
    _ = hire(planner, flo, "Hal")
    tab.scroll_by(css(".team-list"), 0.0, -6_000.0)
    wait(1s)
    tab.click(dis_branch)
    expect progress(tab) == "0 of 304 told" and notice(tab).contains("Hal")
    tab.click(dis_branch)
    expect progress(tab) == "3 of 304 told"
  })
}

test "the stop doesn't wear off, and is only for a page that was open" {
  play(() => {
    (planner, manager) = send_team_move()
    early = manager.open_tab("/conversations")
    _ = hire(planner, di, "Hal")
    wait(11m)
    is_early = each(true, false)
    tab = if is_early { early } else { manager.open_tab("/conversations") }
    tab.click("Mark Bo as told")
    if is_early {
      tab.click(whole_team)
      expect progress(tab) == "0 of 4 told" and notice(tab).contains("Hal")
    }

    tab.click(whole_team)
    expect progress(tab) == "4 of 4 told"
  })
}

test "a departure stops nothing" {
  play(() => {
    (planner, manager) = send_team_move()
    mark(manager, [bo])
    tab = manager.open_tab("/conversations")
    planner.send(Server.employees.remove(flo, Seen.of("Flo")))
    wait(3s)
    tab.click(whole_team)
    expect progress(tab) == "2 of 2 told"
  })
}
