import server/scenarios { TestClient }
import ./account { joined }
import ./company { ada, bo, boss_shown, cy, di, ed, flo, profile }
import ./main { play }
import ./chart

with scenarios

fn correct_boss(planner: TestClient, id: EmployeeId, boss: EmployeeId?) {
  saved = planner.send(Server.employees.details(id))
  _ = planner.send(Server.employees.correct(id, Edit.of(saved, Details { ..saved, boss })))
}

test "a planner corrects a line, but can't make a loop or a second top" {
  play(() => {
    planner = company.set_up()
    expect correct_boss(planner, bo, flo) fails e
      and e.message == "Flo is under Bo, so that would make a reporting loop."
    expect correct_boss(planner, ada, cy) fails e and e.message.contains("reporting loop")
    expect correct_boss(planner, bo, bo) fails e and e.message.contains("themselves")
    expect correct_boss(planner, bo, none) fails e and e.message == "Choose who they report to."
    expect correct_boss(planner, bo, 99) fails e and e.kind is :not_found
    expect planner.send(Server.employees.add(none, profile("Hal"))) fails e
      and e.message.contains("already at the top")
    correct_boss(planner, di, cy)
    expect boss_shown(planner, di) == cy and boss_shown(planner, flo) == di
  })
}

test "a correction from a screen that's behind doesn't undo another" {
  play(() => {
    planner = company.set_up()
    stale = planner.send(Server.employees.details(ed))
    correct_boss(planner, ed, cy)
    renaming = Edit.of(stale, Details { ..stale, profile: profile("Edwin") })
    expect planner.send(Server.employees.correct(ed, renaming)) fails e
      and e.code == "changed_elsewhere"
  })
}

test "two people can't share an address, however it's spelled" {
  play(() => {
    expect company.set_up().send(Server.employees.add(ada, profile("ED"))) fails e
      and e.message == "Ed already has the address ed@example.com."
  })
}

test "only someone with no reports can be removed, and then they can't see the chart" {
  play(() => {
    (planner, leaver) = (company.set_up(), joined("Flo"))
    expect boss_shown(leaver, flo) == di
    expect planner.send(Server.employees.remove(di, Seen.of("Di"))) fails e
      and e.message == "People still report to Di. Move them first."
    planner.send(Server.employees.remove(flo, Seen.of("Flo")))
    expect leaver.send(Server.chart.show()) fails e and e.kind is :forbidden
  })
}
