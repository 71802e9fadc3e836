// People who join a team while its manager's page is open.
import calls { Seen }
import test_tabs { BrowserTab, css, role, wait }
import server/scenarios { TestClient }
import ./account { joined }
import ./company {
  ada, bo, correct_boss, cy, di, draft, ed, flo, gus, hand_over, mark, profile, progress_shown,
  seen, send_team_move,
}
import ./drafts
import ./employees
import ./main { play }
import ./org { EmployeeId, Profile }
import ./sending

with scenarios, test_tabs

const find = "Find in Bo's team"
const whole_team = "Mark Bo's whole team as told"
const dis_branch = "Mark Di and everyone below as told"

fn notice(tab: BrowserTab) -> Text { tab.texts(role(:alert)).join(" ").replace("Dismiss", "") }

// This waits until an open page has heard.
fn hire(planner: TestClient, boss: EmployeeId, name: Str) -> EmployeeId {
  id = planner.send(Server.employees.add(boss, profile(name)))
  wait(3s)
  id
}

fn add_people(planner: TestClient, boss: Str, count: Int) {
  people = List.filled_by(count, n => "Person {n},{boss}").join("\n")
  _ = planner.send(Server.employees.add_from_spreadsheet("Name,Manager\n{people}"))
}

test "someone who joins while a search hides their branch stops its first press" {
  play(() => {
    (planner, manager) = send_team_move()
    add_people(planner, "Bo", 8)
    tab = manager.open_tab("/conversations")
    tab.click("Mark Bo as told")
    tab.type(find, "Ed")
    _ = hire(planner, flo, "Hal")
    tab.type(find, "Di")
    tab.click(dis_branch)
    expect progress_shown(tab) == ["0 of 12 told"] and notice(tab).contains("Hal")
    tab.click(dis_branch)
    expect progress_shown(tab) == ["3 of 12 told"] and notice(tab) == ""
    tab.click(whole_team)
    expect progress_shown(tab) == ["12 of 12 told"]
  })
}

test "so does someone who joins while their branch is scrolled out of view" {
  set_time_limit(2m)
  play(() => {
    (planner, manager) = send_team_move()
    add_people(planner, "Bo", 300)
    tab = manager.open_tab("/conversations")
    tab.click("Mark Bo as told")
    tab.scroll_by(css(".team-list"), 0.0, 6_000.0)
    wait(1s)
    expect not tab.is_visible(dis_branch)
    _ = hire(planner, flo, "Hal")
    tab.scroll_by(css(".team-list"), 0.0, -6_000.0)
    wait(1s)
    tab.click(dis_branch)
    expect progress_shown(tab) == ["0 of 304 told"] and notice(tab).contains("Hal")
    tab.click(dis_branch)
    expect progress_shown(tab) == ["3 of 304 told"]
  })
}

test "the stop doesn't wear off, and is only for a page that was open" {
  set_time_limit(2m)
  play(() => {
    (planner, manager) = send_team_move()
    early = manager.open_tab("/conversations")
    _ = hire(planner, di, "Hal")
    wait(11m)
    is_early = each(true, false)
    tab = if is_early { early } else { manager.open_tab("/conversations") }
    tab.click("Mark Bo as told")
    if is_early {
      tab.click(whole_team)
      expect progress_shown(tab) == ["0 of 4 told"] and notice(tab).contains("Hal")
    }

    tab.click(whole_team)
    expect progress_shown(tab) == ["4 of 4 told"]
  })
}

test "a departure stops nothing" {
  play(() => {
    (planner, manager) = send_team_move()
    mark(manager, bo, [bo])
    tab = manager.open_tab("/conversations")
    planner.send(Server.employees.remove(flo, Seen.of("Flo")))
    wait(3s)
    tab.click(whole_team)
    expect progress_shown(tab) == ["2 of 2 told"]
  })
}

test "a double click doesn't get past the notice" {
  play(() => {
    (planner, manager) = send_team_move()
    mark(manager, bo, [bo])
    tab = manager.open_tab("/conversations")
    _ = hire(planner, di, "Hal")
    tab.double_click(each(whole_team, dis_branch))
    wait(1m)
    expect progress_shown(tab) == ["0 of 4 told"] and notice(tab).contains("Hal")
  })
}

test "a notice of the longest names fits a phone" {
  play(() => {
    (planner, manager) = send_team_move()
    mark(manager, bo, [bo])
    tab = manager.open_tab("/conversations")
    tab.resize(360, 800)
    for _ in 0..6 {
      _ = planner.send(Server.employees.add(di, Profile { name: "W".repeat(100) }))
    }

    wait(3s)
    tab.click(whole_team)
    box = tab.bounding_box(role(:alert))
    expect notice(tab).contains(" and 1 more") and box.x + box.width <= 360.0
    expect not tab.overflows_horizontally(role(:alert))
  })
}

test "people who join an empty team are newcomers, and the last one left to mark is too" {
  play(() => {
    (planner, manager) = (company.set_up(), joined("Ada"))
    draft(planner, ed, cy, ada, tells_team: true)
    hand_over(planner, [ed])
    tab = manager.open_tab("/conversations")
    _ = hire(planner, ed, "Hal")
    for button in ["Mark Ed as told", "Mark Ed's whole team as told"] { tab.click(button) }
    expect progress_shown(tab) == ["1 of 1 told"]

    _ = hire(planner, ed, "Ivy")
    tab.click("Mark Ed's whole team as told")
    expect progress_shown(tab) == ["1 of 2 told"] and notice(tab).contains("since Ivy joined")
    tab.click("Undo Hal's mark")
    wait(1s)
    tab.click("Mark Ed's whole team as told")
    expect progress_shown(tab) == ["0 of 2 told"] and notice(tab).contains("since Hal joined")
  })
}

test "someone who joins two teams at once is pointed out on each card" {
  play(() => {
    (planner, manager) = send_team_move()
    draft(planner, di, cy, ada, tells_team: true)
    hand_over(planner, [di])
    for mover in [bo, di] { mark(manager, mover, [mover]) }
    tab = manager.open_tab("/conversations")
    _ = hire(planner, flo, "Hal")
    for button in [whole_team, "Mark Di's whole team as told"] {
      tab.click(button)
      expect notice(tab).contains("Hal")
    }

    expect progress_shown(tab) == ["0 of 4 told", "0 of 2 told"]
  })
}

test "nobody is new for changing branch, or because their move has begun to tell its team" {
  play(() => {
    (planner, manager) = (company.set_up(), joined("Ada"))
    draft(planner, bo, cy, ada)
    hand_over(planner, [bo])
    tab = manager.open_tab("/conversations")
    planner.send(Server.sending.take_back(seen(planner, bo)))
    planner.send(Server.drafts.discard(seen(planner, bo)))
    wait(3s)
    draft(planner, bo, cy, ada, tells_team: true)
    hand_over(planner, [bo])
    wait(3s)
    correct_boss(planner, ed, di)
    wait(3s)
    for button in ["Mark Bo as told", dis_branch] { tab.click(button) }
    expect progress_shown(tab) == ["3 of 3 told"]
  })
}

// ## Any comings and goings

// What keeps Ada from seeing a change as it happens.
type Cover = nothing | search | filter | fold | other_screen | taken_back

fn Cover.during(self, tab: BrowserTab, planner: TestClient, change: fn()) {
  match self {
    :nothing => {}
    :search => tab.type(find, "Nobody")
    :filter => tab.click("Only who's left")
    :fold => tab.click(css("td button", showing: "Reports to Bo"))
    :other_screen => tab.click("Announced")
    :taken_back => planner.send(Server.sending.take_back(seen(planner, bo)))
  }

  wait(3s)
  change()
  wait(3s)
  match self {
    :nothing | :search => {}
    :filter => tab.click("Only who's left")
    :fold => tab.click(css("td button", showing: "Reports to Bo"))
    :other_screen => tab.click(css("a[href='/conversations']"))
    :taken_back => hand_over(planner, [bo])
  }

  wait(3s)
  tab.type(find, "")
}

type Count = Int where 1 <= it <= 7
type Change = hire(Count, is_in_branch: Bool) | gus_comes_or_goes
type Step = change(Change, Cover) | pause | reload | mark_team | mark_branch | toggle_latest
type Steps = List<Step> where it.size <= 8

// `is_new` is for someone who has joined since the page opened, and whom no notice has pointed out.
data Person { name: Text, is_in_branch: Bool, is_new: Bool = false }
data Model { team: List<Person>, told: Set<Text> = Set() }

fn Model.make(edit self, planner: TestClient, change: Change) {
  match change {
    :hire(count, is_in_branch) => for _ in 0..count {
      name: Text = "Hire{@team.count(it => it.name != "Gus").zero_pad(2)}"
      _ = planner.send(Server.employees.add(if is_in_branch { flo } else { ed }, profile(name)))
      @team.push(Person { name, is_in_branch, is_new: true })
    }
    :gus_comes_or_goes => if @team.any(it => it.name == "Gus") {
      correct_boss(planner, gus, cy)
      @team.retain(it => it.name != "Gus")
    } else {
      correct_boss(planner, gus, di)
      @team.push(Person { name: "Gus", is_in_branch: true, is_new: true })
    }
  }
}

fn Model.press(edit self, tab: BrowserTab, is_whole_team: Bool) {
  covered = @team.filter(it => (is_whole_team or it.is_in_branch) and not @told.has(it.name))
  if covered.is_empty() { return }
  tab.type(find, if is_whole_team { "" } else { "Di" })
  tab.click(if is_whole_team { whole_team } else { dis_branch })

  (new, said) = (covered.filter(it => it.is_new), notice(tab))
  named = @team.filter(it => said.contains(it.name))
  expect named.size == min(new.size, 5) and named.all(it => new.has(it))
  expect said.contains(" more") == (new.size > 5)
  if new.size > 5 { expect said.contains(" and {new.size - 5} more") }
  if new.is_empty() { @told.extend(covered.map(it => it.name)) }
  for edit person in @team {
    if new.has(person) { person.is_new = false }
  }
}

fn Model.play(edit self, tab: BrowserTab, planner: TestClient, step: Step) {
  match step {
    :change(change, cover) => {
      tab.type(find, "")
      cover.during(tab, planner, () => @make(planner, change))
    }
    :pause => wait(11m)
    :reload => {
      tab.reload()
      for edit person in @team { person.is_new = false }
    }
    :mark_team => @press(tab, true)
    :mark_branch => @press(tab, false)
    :toggle_latest => {
      name = copy @team[@team.size - 1].name
      tab.type(find, name)
      tab.click(if @told.has(name) { "Undo {name}'s mark" } else { "Mark {name} as told" })
      if not @told.swap_remove(name) { @told.add(name) }
    }
  }

  wait(1s)
  expect progress_shown(tab) == ["{@team.count(it => @told.has(it.name))} of {@team.size} told"]
}

// Each run ends by marking everyone, so a stop that's missing or left over shows.
fn compare(steps: [Step]) {
  play(() => {
    (planner, manager) = send_team_move()
    add_people(planner, "Bo", 6)
    mark(manager, bo, [bo])
    names = List.filled_by(6, n => "Person {n}") + ["Ed", "Di", "Flo"]
    var model = Model {
      team: names.map(name => Person { name, is_in_branch: name is "Di" | "Flo" }),
    }

    tab = manager.open_tab("/conversations")
    for step in steps + [:mark_branch, :mark_team, :mark_team] { model.play(tab, planner, step) }
    expect tab.is_visible("Ready")
  })
}

test "a press is stopped just when it would mark a newcomer who hasn't been named" (steps: Steps) {
  set_time_limit(10m)
  compare(steps)
}

test "that's so whatever hid them as they joined, and for someone who comes back" {
  set_time_limit(5m)
  cover = each(Cover.all)
  compare([
    :change(:gus_comes_or_goes, cover),
    :toggle_latest,
    :toggle_latest,
    :mark_branch,
    :change(:gus_comes_or_goes, :nothing),
    :change(:gus_comes_or_goes, cover),
    :change(:hire(6, true), cover),
    :change(:hire(1, false), :nothing),
  ])
}
