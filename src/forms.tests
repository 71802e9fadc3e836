// What the planner's forms have in common.
import test_tabs { css }
import server/scenarios
import ./account { joined }
import ./company { ada, bo, choose, cy, draft, ed, gus, hand_over, seen }
import ./conversations
import ./employees
import ./main { play }

with scenarios, test_tabs

test "a click beside a form doesn't lose what was typed, and Escape still cancels it" {
  set_time_limit(2m)
  play(() => {
    planner = company.set_up()
    draft(planner, ed, cy, bo)
    (address, button, field) = each(
      ("/plan", "Draft a move", "Talking points"),
      ("/plan", "Edit Ed's move", "Talking points"),
      ("/", "Import people", "Rows"),
      ("/", "Add a report", "Job title"),
      ("/", "Edit Ada", "Job title"),
    )

    tab = planner.open_tab(address)
    tab.click(button)
    tab.type(field, "Careful words")
    tab.point_at(css("dialog[open]"), -20.0, 20.0)
    tab.pointer_down()
    tab.pointer_up()
    expect tab.is_visible(field) and tab.value(field) == "Careful words"

    tab.press_in(field, "escape")
    expect not tab.is_visible(field) and tab.is_focused(button)
  })
}

test "typing someone's whole name chooses them, however many others have it in theirs" {
  play(() => {
    planner = company.set_up()
    others = List.filled_by(30, number => "Alan Lee {number},Ada").join("\n")
    _ = planner.send(Server.employees.add_from_spreadsheet("Name,Manager\n{others}\nAn Le,Cy"))
    tab = planner.open_tab("/plan")
    tab.click("Draft a move")
    choose(tab, "Who moves", "An Le")
    expect tab.value("Who moves") == "An Le"

    tab.click("Cancel")
    tab.click("Chart")
    choose(tab, "Find someone", "An Le")
    expect tab.texts(css(".leader .name")) == ["An Le"]
  })
}

test "a move's form still names a manager whose last report has moved" {
  play(() => {
    planner = company.set_up()
    for id in [ed, gus] { draft(planner, id, ada, cy) }
    hand_over(planner, [gus])
    joined("Cy").send(Server.conversations.confirm(seen(planner, gus)))

    tab = planner.open_tab("/plan")
    tab.click("Edit Ed's move")
    expect tab.value("Manager who tells them") == "Cy"
    tab.type("New title", "Chemist")
    tab.click("Save draft")
    expect tab.is_visible("Cy isn't a manager.")
  })
}
