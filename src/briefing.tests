// Telling a team first, through the server's calls.
import calls { Seen }
import server/scenarios { TestClient, checkpoint, kill, start, wait }
import ./account { joined }
import ./announcements
import ./chart
import ./company {
  ada, bo, correct_boss, cy, di, draft, draft_for_team, ed, flo, gus, hand_over, mark, profile,
  seen, send_team_move,
}
import ./conversations
import ./employees
import ./main { play }
import ./moves
import ./sending

with scenarios

// The team on a manager's first card.
fn listed(manager: TestClient) -> List<Text> {
  manager.send(Server.conversations.mine())[0].team.map(it => "{it.name} {it.standing.name}")
}

test "the team is everyone below the mover on today's chart" {
  play(() => {
    (planner, manager) = send_team_move()
    expect manager.send(Server.conversations.mine())[0].team.map(it => (it.name, it.boss_name))
      == [("Di", "Bo"), ("Ed", "Bo"), ("Flo", "Di")]

    correct_boss(planner, di, cy)
    _ = planner.send(Server.employees.add(ed, profile("Hal")))
    expect listed(manager) == ["Ed left", "Hal left"]
  })
}

test "the manager who delivers the move isn't on its team, but their reports are" {
  play(() => {
    planner = company.set_up()
    draft_for_team(planner, bo, cy, di)
    hand_over(planner, [bo])
    expect listed(joined("Di")) == ["Ed left", "Flo left"]
  })
}

test "with the choice off, a move has no list and is confirmed in one step" {
  play(() => {
    (planner, manager) = (company.set_up(), joined("Ada"))
    draft(planner, bo, cy, ada)
    hand_over(planner, [bo])
    expect listed(manager).is_empty()
    expect mark(manager, [bo]) fails e and e.message == "Bo's move doesn't tell their team first."
    manager.send(Server.conversations.confirm(seen(planner, bo)))
  })
}

// ## Marking

fn is_mover_told(manager: TestClient) -> Bool {
  manager.send(Server.conversations.mine())[0].is_mover_told
}

test "the mover is marked first, and undoing that undoes everyone, even someone who has left" {
  play(() => {
    (planner, manager) = send_team_move()
    expect mark(manager, [di]) fails e and e.message == "Tell Bo before their team."
    expect mark(manager, [bo, di]) fails e and e.message == "Tell Bo before their team."

    mark(manager, [bo])
    mark(manager, [di, ed, flo])
    manager.send(Server.conversations.undo_mark(seen(planner, bo), flo))
    kill()
    start([])
    expect is_mover_told(manager) and listed(manager) == ["Di told", "Ed told", "Flo left"]

    correct_boss(planner, ed, cy)
    manager.send(Server.conversations.undo_mark(seen(planner, bo), bo))
    correct_boss(planner, ed, bo)
    expect not is_mover_told(manager) and listed(manager) == ["Di left", "Ed left", "Flo left"]
  })
}

test "whoever leaves the team drops off the list, and has their mark again if they come back" {
  play(() => {
    (planner, manager) = send_team_move()
    mark(manager, [bo])
    mark(manager, [di])
    correct_boss(planner, di, cy)
    expect listed(manager) == ["Ed left"]

    // This screen still lists Flo.
    mark(manager, [ed, flo])
    correct_boss(planner, di, ed)
    expect listed(manager) == ["Ed told", "Di told", "Flo left"]
  })
}

test "a mark or an undo is refused if the move has changed since the screen showed it" {
  play(() => {
    (planner, manager) = send_team_move()
    stale = seen(planner, bo)
    planner.send(Server.sending.take_back(stale))
    wait(1s)
    hand_over(planner, [bo])
    expect manager.send(Server.conversations.mark(stale, Seen.of([bo]))) fails e
      and e.code == "changed_elsewhere"
    expect manager.send(Server.conversations.undo_mark(stale, bo)) fails e
      and e.code == "changed_elsewhere"
  })
}

// The ticket's case 6.
test "marks are secret, and only their manager makes them, for the team, unless it's on hold" {
  play(() => {
    planner = company.set_up()
    (manager, outsiders) = (joined("Ada"), ["Bo", "Cy", "Di", "Ed"].map(name => joined(name)))
    without_move = outsiders.map(all_received)
    expect without_move[0].any(reply => reply.contains("Flo"))
    draft_for_team(planner, bo, cy, ada)
    hand_over(planner, [bo])
    wait(1m)
    (since, shown) = (checkpoint(), seen(planner, bo))
    mark(manager, [bo])
    mark(manager, [di])
    wait(1m)
    expect since.outgoing_calls("MAIL").is_empty() and outsiders.map(all_received) == without_move

    no_such_move = Seen.of(moves.Pending { ..shown.value, id: gus })
    for outsider in outsiders {
      replies = [shown, no_such_move].flat_map(guess => [
        outsider.post_call(Server.conversations.mark(guess, Seen.of([ed]))),
        outsider.post_call(Server.conversations.undo_mark(guess, di)),
      ])
      expect replies.all(it => it.status() == 404 and it.json_at("") == replies[0].json_at(""))
    }

    expect planner.send(Server.conversations.undo_mark(shown, di)) fails e and e.kind is :forbidden
    expect mark(manager, [gus]) fails e and e.message == "They aren't on Bo's team."
    expect listed(manager) == ["Di told", "Ed left", "Flo left"]
    manager.send(Server.conversations.undo_mark(shown, bo))
    expect listed(manager) == ["Di left", "Ed left", "Flo left"]

    correct_boss(planner, cy, ed)
    expect mark(manager, [bo]) fails e
      and e.message == "Bo's move is on hold, so don't tell anyone yet."
  })
}

fn all_received(client: TestClient) -> List<Text> {
  [
    client.post_call(Server.account.me()),
    client.post_call(Server.announcements.newest_first()),
    client.post_call(Server.chart.show()),
    client.post_call(Server.conversations.mine()),
  ].map(reply => "{reply.status()} {reply.json_at("")}")
}

test "while a move is on hold, nobody can be marked, but a mark can be undone" {
  play(() => {
    (planner, manager) = send_team_move()
    mark(manager, [bo])
    correct_boss(planner, cy, ed)
    expect mark(manager, [di]) fails e and e.message.contains("on hold")
    manager.send(Server.conversations.undo_mark(seen(planner, bo), bo))
    expect not is_mover_told(manager)
  })
}
