// What the planner's forms have in common.
import test_tabs { css }
import server/scenarios
import ./company { bo, choose, cy, draft, ed }
import ./employees
import ./main { play }

with scenarios, test_tabs

test "a click beside a form doesn't lose what was typed, and Escape still cancels it" {
  set_time_limit(2m)
  play(() => {
    planner = company.set_up()
    draft(planner, ed, cy, bo)
    (address, button, field) = each(
      ("/plan", "Draft a move", "Talking points"),
      ("/plan", "Edit Ed's move", "Talking points"),
      ("/", "Import people", "Rows"),
      ("/", "Add a report", "Job title"),
      ("/", "Edit Ada", "Job title"),
    )

    tab = planner.open_tab(address)
    tab.click(button)
    tab.type(field, "Careful words")
    tab.point_at(css("dialog[open]"), -20.0, 20.0)
    tab.pointer_down()
    tab.pointer_up()
    expect tab.is_visible(field) and tab.value(field) == "Careful words"

    tab.press_in(field, "escape")
    expect not tab.is_visible(field) and tab.is_focused(button)
  })
}

test "typing someone's whole name chooses them, however many others have it in theirs" {
  play(() => {
    planner = company.set_up()
    others = List.filled_by(30, number => "Alan Lee {number},Ada").join("\n")
    _ = planner.send(Server.employees.add_from_spreadsheet("Name,Manager\n{others}\nAn Le,Cy"))
    tab = planner.open_tab("/plan")
    tab.click("Draft a move")
    choose(tab, "Who moves", "An Le")
    expect tab.value("Who moves") == "An Le"

    tab.click("Cancel")
    tab.click("Chart")
    choose(tab, "Find someone", "An Le")
    expect tab.texts(css(".leader .name")) == ["An Le"]
  })
}
