import tasks
import server/scenarios { kill, start }
import ./account { joined }
import ./company { ada, bo, boss_shown, cy, di, draft, ed, flo, gus, hand_over, seen }
import ./main { play }
import ./drafts
import ./chart
import ./announcements

with scenarios

test "confirming moves a person and their team, and that lasts through a restart" {
  play(() => {
    (planner, manager, colleague) = (company.set_up(), joined("Bo"), joined("Gus"))
    proposal = Proposal { new_boss: cy, manager: bo, new_title: "Lead" }
    planner.send(Server.drafts.add(drafts.NewMove { id: di, proposal }))
    hand_over(planner, [di])
    expect boss_shown(colleague, di) == bo
    manager.send(Server.conversations.confirm(seen(planner, di)))
    kill()
    start([])

    cards = colleague.send(Server.chart.show())
    expect cards.map(card => card.head_count) == [7, 2, 4, 2, 1, 1, 1]
    expect cards[di - 1].title == "Lead" and boss_shown(colleague, flo) == di
    expect colleague.send(Server.announcements.newest_first())
        .map(it => (it.name, it.from.team, it.to.team, it.told_by))
      == [("Di", "Sales", "Labs", "Bo")]
  })
}

test "nobody but its manager can confirm a move, and not while it's a draft" {
  play(() => {
    (planner, manager) = (company.set_up(), joined("Bo"))
    draft(planner, ed, cy, bo)
    expect manager.send(Server.conversations.confirm(seen(planner, ed))) fails e
      and e.kind is :not_found
    hand_over(planner, [ed])
    confirming = Server.conversations.confirm(seen(planner, ed))
    for other in ["Ed", "Cy"] {
      expect joined(other).send(confirming) fails e and e.kind is :not_found
    }

    expect joined("mal").send(confirming) fails e and e.kind is :forbidden
    expect planner.send(confirming) fails e and e.kind is :forbidden
    expect boss_shown(planner, ed) == bo
  })
}

test "a manager can't confirm a move that has changed since they read it" {
  play(() => {
    (planner, manager) = (company.set_up(), joined("Bo"))
    draft(planner, ed, cy, bo)
    hand_over(planner, [ed])
    stale = seen(planner, ed)
    planner.send(Server.drafts.discard(stale))
    expect manager.send(Server.conversations.confirm(stale)) fails e
      and e.message == "That move has been confirmed or taken back."
    draft(planner, ed, gus, bo)
    hand_over(planner, [ed])
    expect manager.send(Server.conversations.confirm(stale)) fails e
      and e.code == "changed_elsewhere"
  })
}

// Bo goes under Cy, and Cy under Di, who is still under Bo. Either move is fine alone.
test "when two managers at once confirm moves that together make a loop, one is told to wait" {
  play(() => {
    (planner, managers) = (company.set_up(), [joined("Ada"), joined("Di")])
    draft(planner, di, ada, ada)
    draft(planner, bo, cy, ada)
    draft(planner, cy, di, di)
    hand_over(planner, [bo, cy, di])
    confirmations = [bo, cy].map(id => Server.conversations.confirm(seen(planner, id)))
    simulate(only: [], () => {
      replies = tasks.map_index(2, i => managers[i].post_call(confirmations[i]))
      expect replies.count(reply => reply.contains("would make a reporting loop")) == 1
      expect (boss_shown(planner, bo) == cy) != (boss_shown(planner, cy) == di)

      late = if boss_shown(planner, bo) == cy { 1 } else { 0 }
      expect managers[late].send(Server.conversations.mine()).count(it => it.is_on_hold) == 1
      managers[0].send(Server.conversations.confirm(seen(planner, di)))
      managers[late].send(confirmations[late])
      expect boss_shown(planner, bo) == cy and boss_shown(planner, cy) == di
    })
  })
}

test "a move is announced once, even if the server crashes or its disk fails" {
  play(() => {
    planner = company.set_up()
    manager = joined("Bo").with_header("idempotency-key", "telling-ed")
    draft(planner, ed, cy, bo)
    hand_over(planner, [ed])
    confirming = Server.conversations.confirm(seen(planner, ed))
    _ = simulate(() => manager.post_call(confirming))
    manager.send(confirming)
    expect boss_shown(planner, ed) == cy
      and planner.send(Server.announcements.newest_first()).size == 1
  })
}
