// What the planner's forms have in common.
import calls { Seen }
import email { Email }
import random
import test_tabs { BrowserTab, css, wait }
import server/scenarios { TestClient }
import ./account { joined }
import ./company {
  ada, bo, boss_shown, choose, correct_boss, correction, cy, di, draft, ed, flo, gus, hand_over,
  seen,
}
import ./conversations
import ./drafts
import ./employees { Boss }
import ./main { play }
import ./moves { Proposal }
import ./org { EmployeeId, Profile }
import ./plan
import ./sending
import ./chart

with scenarios, test_tabs

test "a click beside a form doesn't lose what was typed, and Escape still cancels it" {
  set_time_limit(2m)
  play(() => {
    planner = company.set_up()
    draft(planner, ed, cy, bo)
    (address, button, field) = each(
      ("/plan", "Draft a move", "Talking points"),
      ("/plan", "Edit Ed's move", "Talking points"),
      ("/", "Import people", "Rows"),
      ("/", "Add a report", "Job title"),
      ("/", "Edit Ada", "Job title"),
    )

    tab = planner.open_tab(address)
    tab.click(button)
    tab.type(field, "Careful words")
    tab.point_at(css("dialog[open]"), -20.0, 20.0)
    tab.pointer_down()
    tab.pointer_up()
    expect tab.is_visible(field) and tab.value(field) == "Careful words"

    tab.press_in(field, "escape")
    expect not tab.is_visible(field) and tab.is_focused(button)
  })
}

test "typing someone's whole name chooses them, however many others have it in theirs" {
  play(() => {
    planner = company.set_up()
    others = List.filled_by(30, number => "Alan Lee {number},Ada").join("\n")
    _ = planner.send(Server.employees.add_from_spreadsheet("Name,Manager\n{others}\nAn Le,Cy"))
    tab = planner.open_tab("/plan")
    tab.click("Draft a move")
    choose(tab, "Who moves", "An Le")
    expect tab.value("Who moves") == "An Le"

    tab.click("Cancel")
    tab.click("Chart")
    choose(tab, "Find someone", "An Le")
    expect tab.texts(css(".leader .name")) == ["An Le"]
  })
}

test "a move's form still names a manager whose last report has moved" {
  play(() => {
    planner = company.set_up()
    for id in [ed, gus] { draft(planner, id, ada, cy) }
    hand_over(planner, [gus])
    joined("Cy").send(Server.conversations.confirm(seen(planner, gus)))

    tab = planner.open_tab("/plan")
    tab.click("Edit Ed's move")
    expect tab.value("Manager who tells them") == "Cy"
    tab.type("New title", "Chemist")
    tab.click("Save draft")
    expect tab.is_visible("Cy isn't a manager.")
  })
}

// ## Enter in a person field

test "a click and Enter keep someone's manager, even one who has a namesake" {
  play(() => {
    planner = company.set_up()
    boss = if each(false, true) {
      planner.send(Server.employees.add(cy, Profile { name: "Di" }))
    } else {
      di
    }

    correct_boss(planner, flo, boss)
    tab = planner.open_tab("/?person={flo}")
    tab.click("Edit Flo")
    tab.type("Job title", "Buyer")
    tab.click("Reports to")
    for _ in 0..2 {
      if tab.is_visible("Save") { tab.press("enter") }
    }

    expect planner.send(Server.employees.details(flo)).profile.title == "Buyer"
    expect boss_shown(planner, flo) == boss
  })
}

test "a click and Enter keep a move's people, and typing still chooses another" {
  play(() => {
    planner = company.set_up()
    draft(planner, ed, gus, cy)
    tab = planner.open_tab("/plan")
    for field in ["Will report to", "Manager who tells them"] {
      tab.click("Edit Ed's move")
      tab.click(field)
      tab.press("enter")
      if tab.is_visible("Save draft") { tab.click("Save draft") }
      expect seen(planner, ed).value.proposal == Proposal { new_boss: gus, manager: cy }
      wait(1s)
    }

    tab.click("Edit Ed's move")
    choose(tab, "Will report to", "Ada")
    tab.click("Save draft")
    expect seen(planner, ed).value.proposal == Proposal { new_boss: ada, manager: cy }
  })
}

// What a planner may have done in a field before. Leaving it or picking someone ends a choice.
type Earlier = nothing | opened | escaped | picked | moved_and_left | typed_and_left

fn Earlier.do(self, tab: BrowserTab, field: Str) {
  match self {
    :nothing => {}
    :opened => tab.click(field)
    :escaped | :moved_and_left => {
      tab.click(field)
      tab.press(if self is :escaped { "escape" } else { "arrowdown" })
    }
    :picked => choose(tab, field, "Cy")
    :typed_and_left => tab.type(field, "y")
  }

  if self is :moved_and_left | :typed_and_left { tab.press("tab") }
}

test "in every person field, Enter chooses only after typing or moving through the list" {
  set_time_limit(5m)
  (address, button, field) = each(
    ("/plan", "Draft a move", "Who moves"),
    ("/?person={flo}", "Draft a move", "Who moves"),
    ("/plan", "Edit Ed's move", "Will report to"),
    ("/plan", "Edit Ed's move", "Manager who tells them"),
    ("/?person={flo}", "Edit Flo", "Reports to"),
  )

  play(() => {
    planner = company.set_up()
    draft(planner, ed, gus, cy)
    tab = planner.open_tab(address)
    for earlier in Earlier.all {
      for is_by_click in [true, false] {
        tab.visit(address)
        tab.click(button)
        earlier.do(tab, field)
        there = tab.value(field)
        if is_by_click { tab.click(field) } else { tab.focus(field) }
        tab.press("enter")
        wait(1s)
        if not tab.is_visible(field) { tab.click(button) }  // Enter has saved the form.
        expect (earlier, tab.value(field)) == (earlier, there)
        tab.click("Cancel")
      }
    }

    tab.visit(address)
    tab.click(button)
    tab.click(field)
    for key in ["arrowdown", "enter"] { tab.press(key) }
    expect tab.value(field) == if field == "Who moves" { "Bo" } else { "Ada" }
  })
}

test "a click and Enter in the chart's search go nowhere" {
  play(() => {
    tab = company.set_up().open_tab("/?person={cy}")
    tab.click("Find someone")
    tab.press("enter")
    expect tab.texts(css(".leader .name")) == ["Cy"]
  })
}

// ## Namesakes

fn add_two_sams(planner: TestClient) -> List<EmployeeId> {
  [(bo, "sam1@example.com"), (cy, "sam2@example.com")].map(((boss, address)) => {
    sam = Profile { name: "Sam Lee", title: "Engineer", email: Email.read(address) }
    planner.send(Server.employees.add(boss, sam))
  })
}

test "namesakes are listed with their managers and addresses, which stay once one is chosen" {
  play(() => {
    planner = company.set_up()
    sams = add_two_sams(planner)
    tab = planner.open_tab("/plan")
    tab.resize(360, 800)
    tab.click("Draft a move")
    tab.type("Who moves", "Sam Lee")
    expect tab.texts(css("[role=option] small")) == [
      "Engineer", "Reports to Bo · sam1@example.com",
      "Engineer", "Reports to Cy · sam2@example.com",
    ]

    tab.press_in("Who moves", "arrowdown")
    tab.press_in("Who moves", "enter")
    choose(tab, "Will report to", "Ada")
    expect tab.value("Who moves") == "Sam Lee"
    expect tab.texts(css("#mover-namesake")) == ["Engineer · Reports to Cy · sam2@example.com"]
    expect not tab.overflows_horizontally(css("html, dialog, #mover-namesake"))
    tab.click("Save draft")
    expect seen(planner, sams[1]).value.proposal.new_boss == ada
  })
}

test "an employee is never sent a namesake's address" {
  play(() => {
    sams = add_two_sams(company.set_up())
    tab = joined("Ed").open_tab("/?person={sams[1]}")
    tab.type("Find someone", "Sam Lee")
    expect tab.count(css("[role=option]")) == 2
    for screen in ["/announced", "/conversations", "/plan", "/plan/outcome", "/people"] {
      tab.visit(screen)
    }

    received = tab.received_text()
    expect received.contains("Sam Lee") and not ["sam1@", "sam2@"].any(it => received.contains(it))
  })
}

// The spellings in a row are one name. Ada is also at the top, where some fields don't list her.
const spellings: List<List<Text>> = [
  ["Ada", "ÁDA"],
  ["Zoë Li", "zoe li", "Zoe\u{308} Li", "Zoë  Li "],
  ["Zoë Lin"],
  ["Ivy", "IVY"],
]

data Engineer { id: EmployeeId, row: Int, name: Text, boss: EmployeeId, address: Text }

fn hire_engineers(planner: TestClient, seed: Int) -> List<Engineer> {
  var rng = random.new(seed), hired = List<Engineer>()
  for count in 0..5 {
    (row, boss) = (rng.below(spellings.size), if count == 4 { 8 } else { 1 + rng.below(7 + count) })
    name = spellings[row][rng.below(spellings[row].size)]
    address = ["", "e{count}@example.com", "{"w".repeat(60)}{count}@example.com"][rng.below(3)]
    profile = Profile { name, title: "Engineer", email: Email.read(address) }
    hired.push(Engineer {
      id: planner.send(Server.employees.add(boss, profile)),
      row,
      name,
      boss,
      address,
    })
  }

  hired
}

// A run takes seconds, so this draws from a few seeds.
test "every field that chooses a person says which namesake it is, and only for namesakes" {
  set_time_limit(3m)
  seed = each(0..6)
  play(() => {
    planner = company.set_up()
    draft(planner, ed, cy, bo)
    engineers = hire_engineers(planner, seed)
    (cards, tab) = (planner.send(Server.chart.show()), planner.open_tab("/plan"))
    tab.resize(360, 800)
    for (address, button, field) in [
      ("/plan", "Draft a move", "Who moves"),
      ("/plan", "Draft a move", "Will report to"),
      ("/plan", "Edit Ed's move", "Manager who tells them"),
      ("/?person={ed}", "Edit Ed", "Reports to"),
    ] {
      listed =
        engineers.filter(it => field != "Manager who tells them" or cards[it.id - 1].head_count > 1)
      expected = listed.map(it => {
        if it.row != 0 and engineers.count(other => other.row == it.row) == 1 { return none }
        manager = cards[it.boss - 1].name.words().list().join(" ")
        some("Reports to {manager}{if it.address == "" { "" } else { " · {it.address}" }}")
      })

      tab.visit(address)
      tab.click(button)
      tab.type(field, "Engineer")
      expect tab.count(css("[role=option]")) == listed.size
      for at, line in expected {
        expect tab.texts(css("[role=option]:nth-child({at + 1}) small")).get(1) == line
      }

      expect not tab.overflows_horizontally(css("html, [role=listbox], [role=option]"))

      for _ in 1..listed.size { tab.press_in(field, "arrowdown") }
      tab.press_in(field, "enter")
      chosen = expected[listed.size - 1].map(line => "Engineer · {line}")
      expect tab.texts(css("dialog small[id$=namesake]")).has(chosen else "")
        == (chosen is not none)
      expect not tab.overflows_horizontally(css("html, dialog"))
      tab.click("Cancel")
    }
  })
}

// ## While a form is open

test "a planner who is editing a discarded move is told so, and its form doesn't come back" {
  play(() => {
    planner = company.set_up()
    draft(planner, ed, cy, bo)
    tab = planner.open_tab("/plan")
    tab.click("Edit Ed's move")
    tab.type("Talking points", "Careful words")
    planner.send(Server.drafts.discard(seen(planner, ed)))
    wait(5s)
    tab.click("Save draft")
    expect tab.is_visible("That move has been confirmed or taken back.")

    tab.click("Cancel")
    draft(planner, ed, gus, bo)
    wait(5s)
    expect tab.is_enabled("Edit Ed's move") and not tab.is_visible("Save draft")
  })
}

type Someone = Int where 1 <= it <= 7
type Change = move_report(Someone) | discard | draft_again | send
type Changes = List<Change> where it.size <= 8

// Gus is Cy's only report. A change that's refused does nothing.
fn Change.make(self, planner: TestClient) {
  planned = planner.send(Server.plan.overview()).moves.map(it => it.brief.move)
  match self {
    :move_report(boss) => {
      _ = planner.post_call(correction(planner, gus, it => it.boss = Boss { id: boss }))
    }
    :discard => for move in planned { planner.send(Server.drafts.discard(Seen.of(move))) }
    :draft_again => draft(planner, ed, ada, cy) catch e { expect e.kind is :invalid }
    :send => _ = planner.post_call(Server.sending.send(Seen.of(planned)))
  }
}

test "a move's form stays as the planner left it, whatever changes elsewhere" (changes: Changes) {
  set_time_limit(5m)
  play(() => {
    planner = company.set_up()
    draft(planner, ed, ada, cy)
    tab = planner.open_tab("/plan")
    tab.click("Edit Ed's move")
    tab.type("Talking points", "Careful words")
    for change in changes {
      change.make(planner)
      wait(5s)
      expect ["Will report to", "Manager who tells them", "Talking points"].map(it => tab.value(it))
        == ["Ada", "Cy", "Careful words"]
    }
  })
}
