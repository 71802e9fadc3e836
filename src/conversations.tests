import tasks
import test_tabs { css }
import server/scenarios { TestClient, becomes_true, kill, start, wait }
import ./account { joined, signed_in }
import ./announcements
import ./chart
import ./company { ada, bo, boss_shown, cy, di, draft, ed, flo, gus, hand_over, seen }
import ./drafts
import ./main { play }
import ./plan
import ./sending

with scenarios

test "confirming moves a person and their team, and that lasts through a restart" {
  play(() => {
    (planner, manager, colleague) = (company.set_up(), joined("Bo"), joined("Gus"))
    draft(planner, di, cy, bo, new_title: "Lead")
    hand_over(planner, [di])
    expect boss_shown(colleague, di) == bo
    manager.send(Server.conversations.confirm(seen(planner, di)))
    kill()
    start([])

    cards = colleague.send(Server.chart.show())
    expect cards.map(card => card.head_count) == [7, 2, 4, 2, 1, 1, 1]
    expect cards[di - 1].title == "Lead" and boss_shown(colleague, flo) == di
    expect colleague.send(Server.announcements.newest_first())
        .map(it => (it.name, it.from.team, it.to.team, it.told_by))
      == [("Di", "Sales", "Labs", "Bo")]
  })
}

test "nobody but its manager can confirm a move, and not while it's a draft" {
  play(() => {
    (planner, manager) = (company.set_up(), joined("Bo"))
    draft(planner, ed, cy, bo)
    expect manager.send(Server.conversations.confirm(seen(planner, ed))) fails e
      and e.kind is :not_found
    hand_over(planner, [ed])
    confirming = Server.conversations.confirm(seen(planner, ed))
    for other in ["Ed", "Cy"] {
      expect joined(other).send(confirming) fails e and e.kind is :not_found
    }

    expect joined("mal").send(confirming) fails e and e.kind is :forbidden
    expect planner.send(confirming) fails e and e.kind is :forbidden
    expect boss_shown(planner, ed) == bo
  })
}

test "a manager can't confirm a move that has changed since they read it" {
  play(() => {
    (planner, manager) = (company.set_up(), joined("Bo"))
    draft(planner, ed, cy, bo)
    hand_over(planner, [ed])
    stale = seen(planner, ed)
    planner.send(Server.drafts.discard(stale))
    expect manager.send(Server.conversations.confirm(stale)) fails e
      and e.message == "That move has been confirmed or taken back."
    draft(planner, ed, gus, bo)
    hand_over(planner, [ed])
    expect manager.send(Server.conversations.confirm(stale)) fails e
      and e.code == "changed_elsewhere"
  })
}

// Bo goes under Cy, and Cy under Di, who is still under Bo. Either move is fine alone.
fn send_clashing_moves(planner: TestClient) {
  draft(planner, di, ada, ada)
  draft(planner, bo, cy, ada)
  draft(planner, cy, di, di)
  hand_over(planner, [bo, cy, di])
}

test "when two managers at once confirm moves that together make a loop, one is told to wait" {
  play(() => {
    (planner, managers) = (company.set_up(), [joined("Ada"), joined("Di")])
    send_clashing_moves(planner)
    confirmations = [bo, cy].map(id => Server.conversations.confirm(seen(planner, id)))
    simulate(only: [], () => {
      replies = tasks.map_index(2, i => managers[i].post_call(confirmations[i]))
      expect replies.count(reply => reply.contains("would make a reporting loop")) == 1
      expect (boss_shown(planner, bo) == cy) != (boss_shown(planner, cy) == di)

      late = if boss_shown(planner, bo) == cy { 1 } else { 0 }
      expect managers[late].send(Server.conversations.mine()).count(it => it.is_on_hold) == 1
      managers[0].send(Server.conversations.confirm(seen(planner, di)))
      managers[late].send(confirmations[late])
      expect boss_shown(planner, bo) == cy and boss_shown(planner, cy) == di
    })
  })
}

// This is short, so that the simulation can try more orders than the last one does.
test "of two clashing confirmations, exactly one is saved in any order of their tasks" {
  play(() => {
    (planner, managers) = (company.set_up(), [joined("Ada"), joined("Di")])
    send_clashing_moves(planner)
    confirmations = [bo, cy].map(id => Server.conversations.confirm(seen(planner, id)))
    order = each([0, 1], [1, 0])
    simulate(only: [], () => {
      replies = tasks.map(order, i => managers[i].post_call(confirmations[i]))
      expect replies.map(reply => reply.status()).sorted() == [200, 400]
    })
  })
}

test "a confirmation that races a taking back, or its own double, is whole or doesn't happen" {
  play(() => {
    (planner, manager) = (company.set_up(), joined("Bo"))
    draft(planner, ed, cy, bo)
    hand_over(planner, [ed])
    shown = seen(planner, ed)
    racers = [
      manager.new_call(Server.conversations.confirm(shown)),
      signed_in("Bo").new_call(Server.conversations.confirm(shown)),
      planner.new_call(Server.sending.take_back(shown)),
    ]
    first = each(0..3)
    simulate(only: [], () => {
      replies = tasks.map_index(3, i => racers[(first + i) % 3].send())
      expect replies.count(reply => reply.status() == 200) == 1
      is_taken_back = replies[2 - first].status() == 200
      overview = planner.send(Server.plan.overview())
      expect (boss_shown(planner, ed), overview.moves.size, overview.announced)
        == if is_taken_back { (some(bo), 1, 0) } else { (some(cy), 0, 1) }
    })
  })
}

test "a move is announced once, even if the server crashes or its disk fails" {
  play(() => {
    planner = company.set_up()
    manager = joined("Bo").with_header("idempotency-key", "telling-ed")
    draft(planner, ed, cy, bo)
    hand_over(planner, [ed])
    confirming = Server.conversations.confirm(seen(planner, ed))
    _ = simulate(() => manager.post_call(confirming))
    manager.send(confirming)
    expect boss_shown(planner, ed) == cy
      and planner.send(Server.announcements.newest_first()).size == 1
  })
}

// ## Through the page

test "a manager confirms once, whatever the network does, and a colleague's chart follows"
    with test_tabs {
  set_time_limit(2m)
  play(() => {
    planner = company.set_up()
    draft(planner, di, cy, bo, talking_points: "Same desk.")
    hand_over(planner, [di])
    (colleague, tab) = (joined("Gus").open_tab("/"), joined("Bo").open_tab("/conversations"))
    expect colleague.texts(css(".drawing .head-count")) == ["7", "4", "2", "2"]
    expect tab.texts(css("nav .badge, .move h3, .stop strong, .talking-points p"))
      == ["1", "Di", "Bo", "Cy", "Same desk."]

    tab.click("I've told Di")
    tab.click("Not yet")
    expect boss_shown(planner, di) == bo
    tab.click("I've told Di")
    tab.set_network(each(:ok, :lost_reply(1)))
    tab.click("Yes, announce it")
    expect becomes_true(45s, () => tab.is_visible("Di's move is now on the chart."))
    wait(2s)
    expect tab.is_visible("You have nobody to tell")
    expect colleague.texts(css(".drawing .name")) == ["Ada", "Bo", "Ed", "Cy", "Di", "Gus"]
    expect colleague.texts(css(".drawing .head-count")) == ["7", "2", "4", "2"]
    expect planner.send(Server.announcements.newest_first()).size == 1
  })
}

test "a manager whose confirmation is overtaken by one that closes a loop is told to wait"
    with test_tabs {
  play(() => {
    (planner, rival) = (company.set_up(), joined("Ada"))
    send_clashing_moves(planner)
    tab = joined("Di").open_tab("/conversations")
    tab.click("I've told Cy")
    tab.set_network(:late_request(2s))
    tab.click("Yes, announce it")
    rival.send(Server.conversations.confirm(seen(planner, bo)))
    expect becomes_true(10s, () => tab.has_text(css("body"), "It has to wait."))
    expect becomes_true(10s, () => tab.is_visible("On hold")) and not tab.is_visible("I've told Cy")
  })
}
