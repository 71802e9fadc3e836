import test_tabs { css, role }
import server/scenarios
import ./account { joined, signed_in }
import ./account_admin { id_of, invite_for_code }
import ./chart
import ./company { ada, bo, boss_shown, correct_boss, correction, cy, di, ed, flo, gus, profile }
import ./main { play }
import ./plan

with scenarios

test "a planner corrects a line, but can't make a loop or a second top" {
  play(() => {
    planner = company.set_up()
    expect correct_boss(planner, bo, flo) fails e
      and e.message == "Flo is under Bo, so that would make a reporting loop."
    expect correct_boss(planner, ada, cy) fails e and e.message.contains("reporting loop")
    expect correct_boss(planner, bo, bo) fails e and e.message.contains("themselves")
    expect correct_boss(planner, bo, none) fails e and e.message == "Choose who they report to."
    expect correct_boss(planner, bo, 99) fails e and e.kind is :not_found
    expect planner.send(Server.employees.add(none, profile("Hal"))) fails e
      and e.message.contains("already at the top")
    correct_boss(planner, di, cy)
    expect boss_shown(planner, di) == cy and boss_shown(planner, flo) == di
  })
}

test "a correction from a screen that's behind doesn't undo another" {
  play(() => {
    planner = company.set_up()
    renaming = correction(planner, ed, it => it.profile = profile("Edwin"))
    correct_boss(planner, ed, cy)
    expect planner.send(renaming) fails e and e.code == "changed_elsewhere"
  })
}

test "two people can't share an address, however it's spelled" {
  play(() => {
    expect company.set_up().send(Server.employees.add(ada, profile("ED"))) fails e
      and e.message == "Ed already has the address ed@example.com."
  })
}

test "only someone with no reports can be removed, and then they can't see the chart" {
  play(() => {
    (planner, leaver) = (company.set_up(), joined("Flo"))
    expect boss_shown(leaver, flo) == di
    expect planner.send(Server.employees.remove(di, Seen.of("Di"))) fails e
      and e.message == "People still report to Di. Move them first."
    planner.send(Server.employees.remove(flo, Seen.of("Flo")))
    expect leaver.send(Server.chart.show()) fails e and e.kind is :forbidden
  })
}

fn planner_refusal(name: Str) -> Text {
  "{name} is a planner, and would still see the chart and the plan. Demote or disable them under Accounts first."
}

test "a planner can't be removed until they're demoted, and then sees nothing" with test_tabs {
  play(() => {
    (planner, leaver) = (company.set_up(), joined("Ed"))
    planner.send(Server.account_admin.set_role(id_of(planner, "Ed"), :planner))
    tab = planner.open_tab("/?person={ed}")
    for button in ["Remove Ed", "Remove"] { tab.click(button) }
    expect tab.has_text(role(:alert), planner_refusal("Ed"))
    expect planner.send(Server.chart.show())[0].head_count == 7

    planner.send(Server.account_admin.set_role(id_of(planner, "Ed"), :employee))
    for button in ["Remove Ed", "Remove"] { tab.click(button) }
    expect planner.send(Server.chart.show())[0].head_count == 6
    expect leaver.send(Server.chart.show()) fails e and e.kind is :forbidden
    expect leaver.send(Server.plan.overview()) fails e and e.kind is :forbidden

    tab.click("Accounts")
    expect tab.has_text(
      css("hgroup"),
      "A planner sees everything, even if they aren't on the chart.",
    )
  })
}

test "someone who's invited as a planner can't be removed until that's disabled or withdrawn" {
  play(() => {
    planner = company.set_up()
    _ = invite_for_code(planner, "gus", :planner)
    (account, removing) = (id_of(planner, "gus"), Server.employees.remove(gus, Seen.of("Gus")))
    expect planner.send(removing) fails e and e.message == planner_refusal("Gus")
    planner.send(
      each(Server.account_admin.set_disabled(account, true), Server.account_admin.withdraw(account))
    )
    planner.send(removing)
    expect planner.send(Server.chart.show())[0].head_count == 6
  })
}

// ## Through the page

test "a planner builds a chart by hand and from a spreadsheet" with test_tabs {
  play(() => {
    tab = signed_in("admin").open_tab("/")
    tab.click("Add the person at the top")
    tab.type("Name", "Ada")
    tab.click("Add to the chart")
    tab.click("Add a report")
    tab.type("Name", "Bo")
    tab.click("Add to the chart")

    tab.click("Import people")
    tab.type("Rows", "Name,Manager\nCy,Bo\nDi,")
    tab.click("Import")
    expect tab.has_text(css("dialog"), "Line 3: Someone is already at the top")
    tab.type("Rows", "Name,Manager\nCy,Bo\nDi,Ada")
    tab.click("Import")
    expect tab.is_visible("Added 2 people.")
    expect tab.texts(css(".drawing .name")) == ["Ada", "Bo", "Cy", "Di"]
    expect tab.texts(css(".drawing .head-count")) == ["4", "2"]
  })
}

test "a planner corrects and removes someone, and an employee isn't offered that" with test_tabs {
  play(() => {
    tab = company.set_up().open_tab("/?person={ed}")
    expect not joined("Ed").open_tab("/?person={ed}").is_visible("Edit Ed")
    tab.click("Edit Ed")
    expect tab.value("Work email") == "ed@example.com" and tab.value("Reports to") == "Bo"
    tab.type("Name", "Edwin")
    tab.type("Reports to", "Nobody")
    tab.press_in("Name", "enter")
    expect tab.is_visible("Choose someone from the list.")
    company.choose(tab, "Reports to", "Cy")
    tab.click("Save")
    expect tab.texts(css(".drawing .name")) == ["Ada", "Cy", "Edwin"]

    tab.click("Remove Edwin")
    tab.click("Remove")
    expect tab.texts(css(".leader .head-count")) == ["6"]
  })
}

test "rows with an unknown heading are refused, and stay to be corrected" with test_tabs {
  play(() => {
    rows = "Name,Manager,Email Address\nAda,,ada@example.com\nBo,Ada,bo@example.com"
    planner = signed_in("admin")
    tab = planner.open_tab("/")
    tab.click("Import people")
    expect tab.has_text(css("dialog"), "Name, Manager, Title, Team and Email")
    expect tab.has_text(css("dialog"), "If any other column has something in it")
    tab.type("Rows", rows)
    tab.click("Import")
    expect planner.send(Server.chart.show()).is_empty()
    expect tab.has_text(role(:alert), `"Email Address"`)
    expect tab.has_text(role(:alert), "Name, Manager, Title, Team and Email")
    expect tab.value("Rows") == rows

    tab.type("Rows", rows.replace("Email Address", "Email"))
    tab.click("Import")
    expect tab.is_visible("Added 2 people.")
    expect joined("Bo").open_tab("/").texts(css(".drawing .name")) == ["Ada", "Bo"]
  })
}

test "cells with ditto marks are refused by their line, and stay to be corrected" with test_tabs {
  play(() => {
    rows = "Name\tTitle\tManager\nAda\tCEO\t\nBo\tEngineer\tAda\nCy\t\"\tAda\nDi\t\"\tBo"
    planner = signed_in("admin")
    tab = planner.open_tab("/")
    tab.click("Import people")
    tab.paste("Rows", rows)
    tab.click("Import")
    expect planner.send(Server.chart.show()).is_empty()
    expect tab.has_text(role(:alert), "Line 4: A quotation mark") and tab.value("Rows") == rows
  })
}
