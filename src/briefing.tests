// Telling a team first, through the server's calls.
import server/scenarios { TestClient }
import ./account { joined }
import ./company {
  ada, bo, correct_boss, cy, di, draft, draft_for_team, ed, flo, gus, hand_over, profile, seen,
  send_team_move,
}
import ./conversations
import ./employees
import ./main { play }

with scenarios

// The team on a manager's first card.
fn listed(manager: TestClient) -> List<Text> {
  manager.send(Server.conversations.mine())[0].team.map(it => "{it.name} {it.standing.name}")
}

test "the team is everyone below the mover on today's chart" {
  play(() => {
    (planner, manager) = send_team_move()
    expect manager.send(Server.conversations.mine())[0].team.map(it => (it.name, it.boss_name))
      == [("Di", "Bo"), ("Ed", "Bo"), ("Flo", "Di")]

    correct_boss(planner, di, cy)
    _ = planner.send(Server.employees.add(ed, profile("Hal")))
    expect listed(manager) == ["Ed left", "Hal left"]
  })
}

test "the manager who delivers the move isn't on its team, but their reports are" {
  play(() => {
    planner = company.set_up()
    draft_for_team(planner, bo, cy, di)
    hand_over(planner, [bo])
    expect listed(joined("Di")) == ["Ed left", "Flo left"]
  })
}

test "with the choice off, a move has no list and is confirmed in one step" {
  play(() => {
    (planner, manager) = (company.set_up(), joined("Ada"))
    draft(planner, bo, cy, ada)
    hand_over(planner, [bo])
    expect listed(manager).is_empty()
    manager.send(Server.conversations.confirm(seen(planner, bo)))
  })
}
