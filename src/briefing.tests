// Telling a team first, through the server's calls.
import calls { Edit, Seen }
import tasks
import server/scenarios { TestClient, checkpoint, kill, start, wait }
import ./account { joined }
import ./announcements
import ./chart
import ./company {
  ada, bo, conversation, correct_boss, cy, di, draft, ed, flo, gus, hand_over, mark, profile, seen,
  send_team_move, set_address,
}
import ./conversations
import ./drafts
import ./employees
import ./excuses
import ./main { play }
import ./moves { Proposal }
import ./plan
import ./sending

with scenarios

// Where each of Bo's team stands, on the manager's card.
fn standings(manager: TestClient) -> List<Text> {
  conversation(manager, bo).team.map(it => "{it.name} {it.standing.name}")
}

test "the team is everyone below the mover on today's chart" {
  play(() => {
    (planner, manager) = send_team_move()
    expect conversation(manager, bo).team.map(it => (it.name, it.boss_name))
      == [("Di", "Bo"), ("Ed", "Bo"), ("Flo", "Di")]

    correct_boss(planner, di, cy)
    _ = planner.send(Server.employees.add(ed, profile("Hal")))
    expect standings(manager) == ["Ed left", "Hal left"]
  })
}

test "the manager who delivers the move isn't on its team, but their reports are" {
  play(() => {
    planner = company.set_up()
    draft(planner, bo, cy, di, tells_team: true)
    hand_over(planner, [bo])
    expect standings(joined("Di")) == ["Ed left", "Flo left"]
  })
}

test "with the choice off, a move has no list and is confirmed in one step" {
  play(() => {
    (planner, manager) = (company.set_up(), joined("Ada"))
    draft(planner, bo, cy, ada)
    hand_over(planner, [bo])
    expect standings(manager).is_empty()
    expect mark(manager, bo, [bo]) fails e
      and e.message == "Bo's move doesn't tell their team first."
    manager.send(Server.conversations.confirm(seen(planner, bo)))
  })
}

// ## Marking

fn is_bo_told(manager: TestClient) -> Bool { conversation(manager, bo).is_mover_told }

test "the mover is marked first, and undoing that undoes everyone, even someone who has left" {
  play(() => {
    (planner, manager) = send_team_move()
    expect mark(manager, bo, [di]) fails e and e.message == "Tell Bo before their team."
    expect mark(manager, bo, [bo, di]) fails e and e.message == "Tell Bo before their team."

    mark(manager, bo, [bo])
    mark(manager, bo, [di, ed, flo])
    manager.send(Server.conversations.undo_mark(seen(planner, bo), flo))
    kill()
    start([])
    expect is_bo_told(manager) and standings(manager) == ["Di told", "Ed told", "Flo left"]

    correct_boss(planner, ed, cy)
    manager.send(Server.conversations.undo_mark(seen(planner, bo), bo))
    correct_boss(planner, ed, bo)
    expect not is_bo_told(manager) and standings(manager) == ["Di left", "Ed left", "Flo left"]
  })
}

test "whoever leaves the team drops off the list, and has their mark again if they come back" {
  play(() => {
    (planner, manager) = send_team_move()
    mark(manager, bo, [bo])
    mark(manager, bo, [di])
    correct_boss(planner, di, cy)
    expect standings(manager) == ["Ed left"]

    // This screen still lists Flo.
    mark(manager, bo, [ed, flo])
    correct_boss(planner, di, ed)
    expect standings(manager) == ["Ed told", "Di told", "Flo left"]
  })
}

test "a mark or an undo is refused if the move has changed since the screen showed it" {
  play(() => {
    (planner, manager) = send_team_move()
    stale = seen(planner, bo)
    planner.send(Server.sending.take_back(stale))
    wait(1s)
    hand_over(planner, [bo])
    expect manager.send(Server.conversations.mark(stale, Seen.of([bo]))) fails e
      and e.code == "changed_elsewhere"
    expect manager.send(Server.conversations.undo_mark(stale, bo)) fails e
      and e.code == "changed_elsewhere"
  })
}

test "marks are secret, and only their manager makes them, for the team, unless it's on hold" {
  play(() => {
    planner = company.set_up()
    (manager, outsiders) = (joined("Ada"), ["Bo", "Cy", "Di", "Ed"].map(name => joined(name)))
    without_move = outsiders.map(all_received)
    expect without_move[0].any(reply => reply.contains("Flo"))
    draft(planner, bo, cy, ada, tells_team: true)
    hand_over(planner, [bo])
    wait(1m)
    (since, shown) = (checkpoint(), seen(planner, bo))
    mark(manager, bo, [bo])
    mark(manager, bo, [di])
    wait(1m)
    expect since.outgoing_calls("MAIL").is_empty() and outsiders.map(all_received) == without_move

    no_such_move = Seen.of(moves.Pending { ..shown.value, id: gus })
    for outsider in outsiders {
      replies = [shown, no_such_move].flat_map(guess => [
        outsider.post_call(Server.conversations.mark(guess, Seen.of([ed]))),
        outsider.post_call(Server.conversations.undo_mark(guess, di)),
      ])
      expect replies.all(it => it.status() == 404 and it.json_at("") == replies[0].json_at(""))
    }

    expect planner.send(Server.conversations.undo_mark(shown, di)) fails e and e.kind is :forbidden
    expect mark(manager, bo, [gus]) fails e and e.message == "They aren't on Bo's team."
    expect standings(manager) == ["Di told", "Ed left", "Flo left"]
    manager.send(Server.conversations.undo_mark(shown, bo))
    expect standings(manager) == ["Di left", "Ed left", "Flo left"]

    correct_boss(planner, cy, ed)
    expect mark(manager, bo, [bo]) fails e
      and e.message == "Bo's move is on hold, so don't tell anyone yet."
  })
}

fn all_received(client: TestClient) -> List<Text> {
  [
    client.post_call(Server.account.me()),
    client.post_call(Server.announcements.newest_first()),
    client.post_call(Server.chart.show()),
    client.post_call(Server.conversations.mine()),
  ].map(reply => "{reply.status()} {reply.json_at("")}")
}

test "while a move is on hold, nobody can be marked, but a mark can be undone" {
  play(() => {
    (planner, manager) = send_team_move()
    mark(manager, bo, [bo])
    correct_boss(planner, cy, ed)
    expect mark(manager, bo, [di]) fails e and e.message.contains("on hold")
    manager.send(Server.conversations.undo_mark(seen(planner, bo), bo))
    expect not is_bo_told(manager)
  })
}

// ## Excusing and confirming

// What the board is sent for Bo's move: how many are told, on the team, and excused.
fn counted(planner: TestClient) -> (Int, Int, Int) {
  planned = planner.send(Server.plan.overview()).moves
  Progress { told, size, excused, .. } =
    planned.first_where(it => it.brief.move.id == bo)?.progress else panic("Bo has a move")
  (told, size, excused)
}

const one_left = "Bo's team has to hear first, and 1 person is left to tell."

test "confirming waits for the whole team, and marking publishes nothing" {
  play(() => {
    (planner, manager) = send_team_move()
    confirming = Server.conversations.confirm(seen(planner, bo))
    expect manager.send(confirming) fails e and e.message.contains("3 people are left")
    mark(manager, bo, [bo])
    mark(manager, bo, [di, flo])
    expect counted(planner) == (2, 3, 0)
    expect manager.send(confirming) fails e and e.message == one_left

    mark(manager, bo, [ed])
    cards = manager.send(Server.chart.show())
    expect cards[bo - 1].boss == ada and cards[cy - 1].head_count == 2
    manager.send(confirming)
    expect manager.send(Server.chart.show())[cy - 1].head_count == 6
    expect manager.send(Server.announcements.newest_first()).size == 1
  })
}

// Bo's team has been told, and Gus's move into it has been sent to Cy.
fn send_gus_to_join() -> (TestClient, List<TestClient>) {
  (planner, manager) = send_team_move()
  mark(manager, bo, [bo])
  mark(manager, bo, [di, ed, flo])
  draft(planner, gus, di, cy, tells_team: true)
  hand_over(planner, [gus])
  (planner, [manager, joined("Cy")])
}

test "someone whose own move brings them into the team has to be told too" {
  play(() => {
    (planner, managers) = send_gus_to_join()
    managers[1].send(Server.conversations.confirm(seen(planner, gus)))
    expect counted(planner) == (3, 4, 0)
    confirming = Server.conversations.confirm(seen(planner, bo))
    expect managers[0].send(confirming) fails e and e.message == one_left
    mark(managers[0], bo, [gus])
    managers[0].send(confirming)
  })
}

test "if both managers confirm at once, Bo's move goes before Gus's or is refused" {
  play(() => {
    (planner, managers) = send_gus_to_join()
    confirmations = [bo, gus].map(id => Server.conversations.confirm(seen(planner, id)))
    order = each([0, 1], [1, 0])
    simulate(only: [], () => {
      replies = tasks.map(order, i => managers[i].post_call(confirmations[i]))
      announced = planner.send(Server.announcements.newest_first()).map(it => it.name)
      expect announced
        == if replies.any(it => it.contains(one_left)) { ["Gus"] } else { ["Gus", "Bo"] }
    })
  })
}

test "a team member's own move doesn't show in the list until it's confirmed" {
  play(() => {
    (planner, manager) = send_team_move()
    without_move = all_received(manager)
    draft(planner, ed, gus, bo, tells_team: true)
    expect all_received(manager) == without_move
    hand_over(planner, [ed])
    expect all_received(manager) == without_move and standings(manager).has("Ed left")

    mark(manager, bo, [bo])
    mark(manager, bo, [di, flo])
    joined("Bo").send(Server.conversations.confirm(seen(planner, ed)))
    expect standings(manager) == ["Di told", "Flo told"] and counted(planner) == (2, 2, 0)
    manager.send(Server.conversations.confirm(seen(planner, bo)))
  })
}

test "only a planner excuses someone, and can withdraw that, and no announcement says so" {
  play(() => {
    (planner, manager) = send_team_move()
    shown = seen(planner, bo)
    mark(manager, bo, [bo])
    mark(manager, bo, [di, ed])
    expect manager.send(Server.excuses.add(shown, flo)) fails e and e.kind is :forbidden
    expect planner.send(Server.conversations.mark(shown, Seen.of([flo]))) fails e
      and e.kind is :forbidden
    expect planner.send(Server.excuses.add(shown, bo)) fails e
      and e.message.contains("can't be excused")
    expect planner.send(Server.excuses.add(shown, gus)) fails e and e.message.contains("aren't on")

    planner.send(Server.excuses.add(shown, flo))
    expect counted(planner) == (2, 3, 1) and standings(manager).has("Flo excused")
    planner.send(Server.excuses.withdraw(shown, flo))
    expect manager.send(Server.conversations.confirm(shown)) fails e and e.message == one_left
    planner.send(Server.excuses.add(shown, flo))
    manager.send(Server.conversations.confirm(shown))
    expect not all_received(joined("Gus")).any(reply => reply.lower_ascii().contains("excus"))
  })
}

test "someone who's excused can still be marked, and then counts as told until that's undone" {
  play(() => {
    (planner, manager) = send_team_move()
    planner.send(Server.excuses.add(seen(planner, bo), flo))
    mark(manager, bo, [bo])
    mark(manager, bo, [flo])
    expect counted(planner) == (1, 3, 0)
    manager.send(Server.conversations.undo_mark(seen(planner, bo), each(flo, bo)))
    expect counted(planner) == (0, 3, 1)
  })
}

test "a confirmation that races a withdrawn excuse or an undo either comes first or is refused" {
  play(() => {
    (planner, manager) = send_team_move()
    shown = seen(planner, bo)
    mark(manager, bo, [bo])
    mark(manager, bo, [di, ed])
    planner.send(Server.excuses.add(shown, flo))
    rival = each(0, 1)
    racers = [
      manager.new_call(Server.conversations.confirm(shown)),
      [
        planner.new_call(Server.excuses.withdraw(shown, flo)),
        manager.new_call(Server.conversations.undo_mark(shown, di)),
      ][rival],
    ]
    order = each([0, 1], [1, 0])
    simulate(only: [], () => {
      replies = tasks.map(order, i => racers[i].send())
      expect replies.count(reply => reply.status() == 200) == 1
    })
  })
}

test "a new hire isn't marked from a screen that didn't list them, and no mark stops a removal" {
  play(() => {
    (planner, manager) = send_team_move()
    mark(manager, bo, [bo])
    hal = planner.send(Server.employees.add(di, profile("Hal")))
    mark(manager, bo, [di, ed, flo])
    expect counted(planner) == (3, 4, 0)

    planner.send(Server.excuses.add(seen(planner, bo), hal))
    planner.send(Server.employees.remove(flo, Seen.of("Flo")))
    planner.send(Server.employees.remove(hal, Seen.of("Hal")))
    expect counted(planner) == (2, 2, 0)
    manager.send(Server.conversations.confirm(seen(planner, bo)))
  })
}

// ## When the plan changes

// Bo and Di have been told, Flo is excused, and the move has been taken back.
fn take_back_half_told() -> (TestClient, TestClient) {
  (planner, manager) = send_team_move()
  mark(manager, bo, [bo])
  mark(manager, bo, [di])
  planner.send(Server.excuses.add(seen(planner, bo), flo))
  planner.send(Server.sending.take_back(seen(planner, bo)))
  (planner, manager)
}

fn revise(planner: TestClient, warned_of: Int = 0, change: fn(Proposal) -> Proposal) {
  saved = seen(planner, bo).value.proposal
  _ = planner.send(Server.drafts.revise(bo, Edit.of(saved, change(saved)), warned_of: warned_of))
}

test "marks and excuses outlast every change but new news, which clears the marks" {
  play(() => {
    (planner, first_manager) = take_back_half_told()
    revise(planner, it => Proposal { ..it, manager: cy, talking_points: "Same desks." })
    hand_over(planner, [bo])
    manager = joined("Cy")
    expect first_manager.send(Server.conversations.mine()).is_empty()
    expect is_bo_told(manager) and standings(manager) == ["Di told", "Ed left", "Flo excused"]

    set_address(planner, cy, "new@example.com")
    expect seen(planner, bo).value.sent_at is none and counted(planner) == (1, 3, 1)
    revise(planner, it => Proposal { ..it, tells_team: false, new_title: "  " })
    revise(planner, it => Proposal { ..it, tells_team: true })
    expect counted(planner) == (1, 3, 1)

    (new_boss, new_title) = each((gus, ""), (cy, "Chief"))
    revise(planner, warned_of: 2, it => Proposal { ..it, new_boss, new_title })
    expect counted(planner) == (0, 3, 1)
    expect not planner.send(Server.plan.overview()).moves[0].progress.is_mover_told
  })
}

test "marks are only lost once the planner is warned of everyone who heard, even if they've left" {
  play(() => {
    (planner, _) = take_back_half_told()
    correct_boss(planner, flo, bo)
    planner.send(Server.employees.remove(di, Seen.of("Di")))
    revise(planner, it => Proposal { ..it, tells_team: each(true, false) })
    expect planner.send(Server.plan.overview()).moves[0].progress.heard == 2
    for warned_of in [0, 1] {
      expect revise(planner, warned_of: warned_of, it => Proposal { ..it, new_boss: gus }) fails e
        and e.message.starts_with("By now, 2 people have heard")
      expect planner.send(Server.drafts.discard(seen(planner, bo), warned_of: warned_of)) fails e
        and e.message.starts_with("By now, 2 people have heard")
    }

    planner.send(Server.drafts.discard(seen(planner, bo), warned_of: 2))
    draft(planner, bo, cy, ada, tells_team: true)
    expect counted(planner) == (0, 2, 0)
  })
}
