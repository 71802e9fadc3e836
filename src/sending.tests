import calls { Edit }
import tasks
import test_tabs { BrowserTab, css }
import server/scenarios {
  TestClient, anonymous, becomes_true, checkpoint, day, last_as_reply, move_clock, wait,
}
import ./account { joined, signed_in }
import ./account_admin { id_of, invite_for_code, invited }
import ./company {
  ada, bo, board_counts, correction, cy, di, draft, ed, flo, gus, hand_over, seen, set_address,
}
import ./conversations
import ./drafts
import ./employees
import ./main { play }
import ./moves { Proposal }
import ./org { Profile }
import ./plan
import ./reset

with scenarios

fn names_to_tell(manager: TestClient) -> List<Text> {
  manager.send(Server.conversations.mine()).map(it => it.brief.name)
}

test "only its manager sees a move, from when it's sent until it's taken back" {
  play(() => {
    (planner, manager) = (company.set_up(), joined("Bo"))
    draft(planner, ed, cy, bo)
    expect names_to_tell(manager).is_empty()
    hand_over(planner, [ed])
    expect names_to_tell(manager) == ["Ed"]
    for other in ["Ed", "Cy", "Ada"] { expect names_to_tell(joined(other)).is_empty() }

    sent = seen(planner, ed).value.proposal
    expect planner.send(Server.drafts.revise(ed, Edit.of(sent, sent))) fails e
      and e.message.contains("Take it back")
    expect hand_over(planner, [ed]) fails e and e.message == "Ed's move has already been sent."
    planner.send(Server.sending.take_back(seen(planner, ed)))
    expect names_to_tell(manager).is_empty()
  })
}

test "a manager's new address takes back their moves, and is told nothing of them" with test_tabs {
  play(() => {
    (planner, other, unaffected) = (company.set_up(), joined("other"), joined("Cy"))
    proposal = Proposal {
      new_boss: cy,
      manager: bo,
      new_title: "Lead",
      talking_points: "Same desk",
    }

    planner.send(Server.drafts.add(drafts.NewMove { id: ed, proposal }))
    draft(planner, flo, ed, bo)
    draft(planner, gus, bo, cy)
    hand_over(planner, [ed, flo, gus])
    wait(1m)

    (sent, since) = (seen(planner, ed), checkpoint())
    tab = planner.open_tab("/?person={bo}")
    tab.click("Edit Bo")
    expect tab.has_text(css("dialog"), "A new address would take back 2 moves sent to Bo.")
    tab.type("Work email", "other@example.com")
    tab.click("Save")
    expect names_to_tell(other).is_empty() and names_to_tell(unaffected) == ["Gus"]
    tab.click("Plan")
    expect board_counts(tab) == ["2", "0", "1", "0 of 3"]
    expect seen(planner, ed).value.proposal == proposal

    refusal = other.post_call(Server.conversations.confirm(sent))
    no_such_move = Seen.of(Pending { ..sent.value, id: di })
    expect refusal.status() == 404
    expect refusal.bytes() == other.post_call(Server.conversations.confirm(no_such_move)).bytes()
    wait(1m)
    expect since.outgoing_calls("MAIL").is_empty()

    hand_over(planner, [ed])
    wait(1m)
    expect since.outgoing_calls("MAIL other@example.com").size == 1
    expect names_to_tell(other) == ["Ed"]
  })
}

test "no other correction takes a move back, and the old address doesn't send it again"
    with test_tabs {
  play(() => {
    (planner, manager) = (company.set_up(), joined("Bo"))
    draft(planner, ed, cy, bo)
    hand_over(planner, [ed])
    (sent, tab) = (seen(planner, ed).value, planner.open_tab("/?person={bo}"))
    for (field, text) in [("Job title", "Director"), ("Work email", "BO@example.com")] {
      tab.click("Edit Bo")
      tab.type(field, text)
      tab.click("Save")
      expect not tab.is_visible("Save") and seen(planner, ed).value == sent
    }

    expect set_address(planner, bo, "cy@example.com") fails e
      and e.message == "Cy already has the address cy@example.com."
    expect seen(planner, ed).value == sent and names_to_tell(manager) == ["Ed"]

    for address in ["", "bo@example.com"] {
      set_address(planner, bo, address)
      expect seen(planner, ed).value == Pending { ..sent, sent_at: none }
    }

    expect names_to_tell(manager).is_empty()
  })
}

test "an open form counts only the moves that have been sent to that person" with test_tabs {
  play(() => {
    planner = company.set_up()
    draft(planner, ed, cy, bo)
    draft(planner, flo, cy, bo)
    tab = planner.open_tab("/?person={bo}")
    tab.click("Edit Bo")
    tab.type("Job title", "Director")
    expect not tab.has_text(css("dialog"), "take back")
    hand_over(planner, [ed])
    expect becomes_true(5s, () => tab.has_text(css("dialog"), "take back 1 move sent to Bo."))
    tab.click("Save")
    expect planner.send(Server.employees.details(bo)).profile.title == "Director"
  })
}

test "a confirmation that races its manager's new address is whole, or leaves a draft" {
  play(() => {
    (planner, manager) = (company.set_up(), joined("Bo"))
    draft(planner, ed, cy, bo)
    hand_over(planner, [ed])
    racers = [
      manager.new_call(Server.conversations.confirm(seen(planner, ed))),
      planner.new_call(correction(planner, bo, it => it.profile = company.profile("Other"))),
    ]
    first = each(0, 1)
    simulate(only: [], () => {
      replies = tasks.map_index(2, i => racers[(first + i) % 2].send())
      left = planner.send(Server.plan.overview()).moves.map(it => it.brief.move.sent_at)
      expect replies[1 - first].status() == 200
      expect (replies[first].status(), left.size)
        == if company.boss_shown(planner, ed) == cy { (200, 0) } else { (403, 1) }
      expect left.all(sent_at => sent_at is none)
    })
  })
}

test "an account whose address is taken off a manager's row loses their moves" {
  play(() => {
    (planner, former, successor) = (company.set_up(), joined("Bo"), joined("Bob"))
    draft(planner, ed, cy, bo)
    hand_over(planner, [ed])
    confirming = Server.conversations.confirm(seen(planner, ed))
    expect names_to_tell(former) == ["Ed"]
    expect names_to_tell(successor) fails e and e.kind is :forbidden

    for address in ["", "BOB@example.com"] {
      set_address(planner, bo, address)
      expect names_to_tell(former) fails e and e.kind is :forbidden
      expect former.send(confirming) fails e and e.kind is :forbidden
    }

    expect names_to_tell(successor).is_empty()
    hand_over(planner, [ed])
    confirming_again = Server.conversations.confirm(seen(planner, ed))

    // Coming back to the chart as someone else doesn't bring the move back.
    set_address(planner, gus, "bo@example.com")
    expect former.send(Server.account.me()).employee == gus and names_to_tell(former).is_empty()
    expect former.send(confirming_again) fails e and e.kind is :not_found

    expect names_to_tell(successor) == ["Ed"]
    successor.send(confirming_again)
    expect company.boss_shown(former, ed) == cy
  })
}

test "a move leaves an open screen when its manager's address is taken off the chart"
    with test_tabs {
  play(() => {
    planner = company.set_up()
    draft(planner, ed, cy, bo)
    hand_over(planner, [ed])
    tab = joined("Bo").open_tab("/conversations")
    expect tab.is_visible("I've told Ed")
    set_address(planner, bo, "")
    expect becomes_true(5s, () => not tab.screen().contains("Ed"))
    expect tab.screen().contains("Your email address isn't on the chart.")
  })
}

test "a move that must wait isn't sent, and nor is the rest of its batch" {
  play(() => {
    planner = company.set_up()
    draft(planner, bo, di, ada)
    expect hand_over(planner, [bo]) fails e
      and e.message == "Bo's move leads into a reporting loop."
    draft(planner, di, ada, ada)
    expect hand_over(planner, [di, bo]) fails e and e.message == "Bo's move must wait for Di's."
    expect names_to_tell(joined("Ada")).is_empty()
  })
}

test "a move isn't sent if it has changed, or if its manager can't sign in" {
  play(() => {
    planner = company.set_up()
    hal = planner.send(Server.employees.add(ada, Profile { name: "Hal" }))
    draft(planner, gus, hal, cy)
    stale = seen(planner, gus)
    planner.send(Server.drafts.discard(stale))
    draft(planner, gus, hal, hal)
    expect planner.send(Server.sending.send(Seen.of([stale.value]))) fails e
      and e.code == "changed_elsewhere"
    expect hand_over(planner, [gus]) fails e and e.message.starts_with("Hal has no email address")
  })
}

// Each card's name, followed by its warnings.
fn warnings(board: BrowserTab) -> List<Text> { board.texts(css(".move h3, .fact.warning")) }

const bo_is_disabled = "Bo's account is disabled, so they can't sign in."
const cy_is_disabled = "Cy's account is disabled, so they can't sign in."

test "a move isn't sent to a disabled manager, and one that was sent gets a warning"
    with test_tabs {
  play(() => {
    (planner, _) = (company.set_up(), joined("Bo"))
    draft(planner, ed, cy, bo)
    draft(planner, gus, bo, cy)
    account = id_of(planner, "Bo")
    planner.send(Server.account_admin.set_disabled(account, true))
    tab = planner.open_tab("/plan")
    expect warnings(tab) == ["Ed", bo_is_disabled, "Gus"]
    expect tab.is_visible("Send 1 to managers") and not tab.is_visible("Send Ed's move")
    expect board_counts(tab) == ["2", "0", "0", "0 of 2"]
    expect hand_over(planner, [gus, ed]) fails e and e.message == bo_is_disabled
    expect [ed, gus].all(id => seen(planner, id).value.sent_at is none)

    // Cy has no account yet.
    planner.send(Server.account_admin.set_disabled(account, false))
    hand_over(planner, [ed, gus])
    planner.send(Server.account_admin.set_disabled(account, true))
    wait(5s)
    expect warnings(tab) == ["Ed", bo_is_disabled, "Gus"]
    expect tab.is_visible("Take back Ed's move")
    expect board_counts(tab) == ["0", "1", "1", "0 of 2"]
    expect tab.texts(css(".move .badge")) == ["Blocked", "With manager"]

    planner.send(Server.account_admin.set_disabled(account, false))
    wait(5s)
    expect warnings(tab) == ["Ed", "Gus"]
    expect board_counts(tab) == ["0", "0", "2", "0 of 2"]
    expect names_to_tell(signed_in("Bo")) == ["Ed"]
  })
}

test "a disabled manager is refused however their account was made" {
  play(() => {
    (_, (planner, _)) = (company.set_up(), invited("ann", :planner))
    _ = (joined("Joiner"), invited("accepted"), invite_for_code(planner, "awaited"))
    name = each("admin", "Joiner", "accepted", "awaited")
    set_address(planner, bo, "{name}@example.com")
    draft(planner, ed, cy, bo)
    planner.send(Server.account_admin.set_disabled(id_of(planner, name), true))
    expect hand_over(planner, [ed]) fails e and e.message == bo_is_disabled
  })
}

const bo_has_expired = "Bo's invitation has expired, so they can't sign in. Invite them again or withdraw it under Accounts."

test "a sent move is Blocked once its manager's invitation expires, until they're invited again"
    with test_tabs {
  play(() => {
    planner = company.set_up()
    _ = invite_for_code(planner, "bo")
    move_clock(day * 6)
    draft(planner, ed, cy, bo)
    hand_over(planner, [ed])
    sent = seen(planner, ed).value
    (tab, office) = (planner.open_tab("/plan"), planner.open_tab("/people"))
    expect tab.texts(css(".move .badge, .fact.warning")) == ["With manager"]
    expect office.is_visible("invited") and not office.screen().contains("expired")

    move_clock(day * 2)
    wait(5s)
    expect tab.texts(css(".move .badge, .fact.warning")) == ["Blocked", bo_has_expired]
    expect board_counts(tab) == ["0", "1", "0", "0 of 1"]
    expect office.is_visible("invitation expired")

    code = invite_for_code(planner, "bo")
    wait(5s)
    expect tab.texts(css(".move .badge, .fact.warning")) == ["With manager"]
    expect office.is_visible("invited") and not office.screen().contains("expired")
    anonymous().send(Server.reset.set_password(code, "a-password"))
    expect names_to_tell(signed_in("bo")) == ["Ed"] and seen(planner, ed).value == sent
  })
}

test "nothing is sent to a manager whose invitation has expired, until it's withdrawn"
    with test_tabs {
  play(() => {
    planner = company.set_up()
    _ = invite_for_code(planner, "bo")
    move_clock(day * 8)
    draft(planner, ed, cy, bo)
    draft(planner, gus, bo, cy)
    tab = planner.open_tab("/plan")
    expect warnings(tab) == ["Ed", bo_has_expired, "Gus"]
    expect hand_over(planner, [ed]) fails e and e.message == bo_has_expired
    for button in ["Send 1 to managers", "Send now"] { tab.click(button) }
    expect tab.texts(css(".move .badge")) == ["Draft", "With manager"]

    planner.send(Server.account_admin.withdraw(id_of(planner, "bo")))
    wait(5s)
    expect warnings(tab) == ["Ed", "Gus"]
    for button in ["Send Ed's move", "Send now"] { tab.click(button) }
    expect names_to_tell(joined("Bo")) == ["Ed"]
  })
}

test "each card says why its manager can't sign in, and a disabled account is the first reason"
    with test_tabs {
  play(() => {
    (planner, _) = (company.set_up(), joined("Cy"))
    _ = invite_for_code(planner, "bo")
    move_clock(day * 8)
    planner.send(Server.account_admin.set_disabled(id_of(planner, "Cy"), true))
    set_address(planner, di, "")
    for (id, new_boss, manager) in [(ed, cy, bo), (gus, bo, cy), (flo, bo, di), (di, cy, ada)] {
      draft(planner, id, new_boss, manager, tells_team: true)
    }

    tab = planner.open_tab("/plan")
    expect board_counts(tab) == ["4", "0", "0", "0 of 4"] and tab.is_visible("Send 1 to managers")
    others: List<Text> = [
      "Flo",
      "Di hasn't heard about their own move yet",
      "Di has no email address on the chart, so can't sign in.",
      "Gus",
      cy_is_disabled,
    ]
    expect warnings(tab) == ["Di", "Ed", bo_has_expired] + others

    planner.send(Server.account_admin.set_disabled(id_of(planner, "bo"), true))
    wait(5s)
    expect warnings(tab) == ["Di", "Ed", bo_is_disabled] + others
  })
}

test "a move that must wait also warns of its disabled manager, and is refused for the wait"
    with test_tabs {
  play(() => {
    (planner, _) = (company.set_up(), joined("Cy"))
    planner.send(Server.account_admin.set_disabled(id_of(planner, "Cy"), true))
    draft(planner, bo, di, cy, tells_team: true)
    draft(planner, di, ada, ada, tells_team: true)
    tab = planner.open_tab("/plan")
    must_wait = "Must wait for Di to move, since Di is under Bo today"
    expect tab.texts(css(".move .badge")) == ["Draft", "Must wait"]
    expect warnings(tab) == ["Di", "Bo", must_wait, cy_is_disabled]
    expect hand_over(planner, [bo]) fails e and e.message == "Bo's move must wait for Di's."

    for button in ["Accounts", "Change Cy@example.com", "Enable", "Plan"] { tab.click(button) }
    expect tab.texts(css(".move .badge")) == ["Draft", "Must wait"]
    expect warnings(tab) == ["Di", "Bo", must_wait]
  })
}

test "a manager gets one mail for a batch, and it names nobody" {
  play(() => {
    (planner, since) = (company.set_up(), checkpoint())
    draft(planner, ed, cy, bo)
    draft(planner, di, cy, bo)
    draft(planner, gus, bo, cy)
    hand_over(planner, [ed, di])
    wait(1m)
    expect since.outgoing_calls("MAIL bo@example.com").size == 1
    expect ["cy", "di", "ed"].all(
      name => since.outgoing_calls("MAIL {name}@example.com").is_empty()
    )
    body = copy last_as_reply(since.outgoing_calls("MAIL bo@example.com")).body
    expect body.starts_with("https://app.example/conversations")
    expect not ["Cy", "Di", "Ed"].any(name => body.contains(name))
  })
}
