// What the planner's forms have in common.
import test_tabs { css }
import server/scenarios
import ./company { bo, cy, draft, ed }
import ./main { play }

with scenarios, test_tabs

test "a click beside a form doesn't lose what was typed, and Escape still cancels it" {
  set_time_limit(2m)
  play(() => {
    planner = company.set_up()
    draft(planner, ed, cy, bo)
    (address, button, field) = each(
      ("/plan", "Draft a move", "Talking points"),
      ("/plan", "Edit Ed's move", "Talking points"),
      ("/", "Import people", "Rows"),
      ("/", "Add a report", "Job title"),
      ("/", "Edit Ada", "Job title"),
    )

    tab = planner.open_tab(address)
    tab.click(button)
    tab.type(field, "Careful words")
    tab.point_at(css("dialog[open]"), -20.0, 20.0)
    tab.pointer_down()
    tab.pointer_up()
    expect tab.is_visible(field) and tab.value(field) == "Careful words"

    tab.press_in(field, "escape")
    expect not tab.is_visible(field) and tab.is_focused(button)
  })
}
