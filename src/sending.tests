import calls { Edit }
import email { Email }
import test_tabs
import server/scenarios { TestClient, becomes_true, checkpoint, last_as_reply, wait }
import ./account { joined }
import ./company { ada, bo, cy, di, draft, ed, gus, hand_over, seen }
import ./conversations
import ./drafts
import ./employees { Details }
import ./main { play }
import ./org { EmployeeId, Profile }

with scenarios

fn names_to_tell(manager: TestClient) -> List<Text> {
  manager.send(Server.conversations.mine()).map(it => it.brief.name)
}

test "only its manager sees a move, from when it's sent until it's taken back" {
  play(() => {
    (planner, manager) = (company.set_up(), joined("Bo"))
    draft(planner, ed, cy, bo)
    expect names_to_tell(manager).is_empty()
    hand_over(planner, [ed])
    expect names_to_tell(manager) == ["Ed"]
    for other in ["Ed", "Cy", "Ada"] { expect names_to_tell(joined(other)).is_empty() }

    sent = seen(planner, ed).value.proposal
    expect planner.send(Server.drafts.revise(ed, Edit.of(sent, sent))) fails e
      and e.message.contains("Take it back")
    expect hand_over(planner, [ed]) fails e and e.message == "Ed's move has already been sent."
    planner.send(Server.sending.take_back(seen(planner, ed)))
    expect names_to_tell(manager).is_empty()
  })
}

fn set_address(planner: TestClient, id: EmployeeId, address: Str) {
  saved = planner.send(Server.employees.details(id))
  profile = Profile { ..saved.profile, email: Email.read(address) }
  _ = planner.send(Server.employees.correct(id, Edit.of(saved, Details { ..saved, profile })))
}

test "a move follows the address on its manager's row, and the account that had it loses it" {
  play(() => {
    (planner, former, successor) = (company.set_up(), joined("Bo"), joined("Bob"))
    draft(planner, ed, cy, bo)
    hand_over(planner, [ed])
    confirming = Server.conversations.confirm(seen(planner, ed))
    expect names_to_tell(former) == ["Ed"]
    expect names_to_tell(successor) fails e and e.kind is :forbidden

    for address in ["", "BOB@example.com"] {
      set_address(planner, bo, address)
      expect names_to_tell(former) fails e and e.kind is :forbidden
      expect former.send(confirming) fails e and e.kind is :forbidden
    }

    // Coming back to the chart as someone else doesn't bring the move back.
    set_address(planner, gus, "bo@example.com")
    expect former.send(Server.account.me()).employee == gus and names_to_tell(former).is_empty()
    expect former.send(confirming) fails e and e.kind is :not_found

    expect names_to_tell(successor) == ["Ed"]
    successor.send(confirming)
    expect company.boss_shown(former, ed) == cy
  })
}

test "a move leaves an open screen when its manager's address is taken off the chart"
    with test_tabs {
  play(() => {
    planner = company.set_up()
    draft(planner, ed, cy, bo)
    hand_over(planner, [ed])
    tab = joined("Bo").open_tab("/conversations")
    expect tab.is_visible("I've told Ed")
    set_address(planner, bo, "")
    expect becomes_true(5s, () => not tab.screen().contains("Ed"))
    expect tab.screen().contains("Your email address isn't on the chart.")
  })
}

test "a move that must wait isn't sent, and nor is the rest of its batch" {
  play(() => {
    planner = company.set_up()
    draft(planner, bo, di, ada)
    expect hand_over(planner, [bo]) fails e
      and e.message == "Bo's move leads into a reporting loop."
    draft(planner, di, ada, ada)
    expect hand_over(planner, [di, bo]) fails e and e.message == "Bo's move must wait for Di's."
    expect names_to_tell(joined("Ada")).is_empty()
  })
}

test "a move isn't sent if it has changed, or if its manager can't sign in" {
  play(() => {
    planner = company.set_up()
    hal = planner.send(Server.employees.add(ada, Profile { name: "Hal" }))
    draft(planner, gus, hal, cy)
    stale = seen(planner, gus)
    planner.send(Server.drafts.discard(stale))
    draft(planner, gus, hal, hal)
    expect planner.send(Server.sending.send(Seen.of([stale.value]))) fails e
      and e.code == "changed_elsewhere"
    expect hand_over(planner, [gus]) fails e and e.message.starts_with("Hal has no email address")
  })
}

test "a manager gets one mail for a batch, and it names nobody" {
  play(() => {
    (planner, since) = (company.set_up(), checkpoint())
    draft(planner, ed, cy, bo)
    draft(planner, di, cy, bo)
    draft(planner, gus, bo, cy)
    hand_over(planner, [ed, di])
    wait(1m)
    expect since.outgoing_calls("MAIL bo@example.com").size == 1
    expect ["cy", "di", "ed"].all(
      name => since.outgoing_calls("MAIL {name}@example.com").is_empty()
    )
    body = copy last_as_reply(since.outgoing_calls("MAIL bo@example.com")).body
    expect body.starts_with("https://app.example/conversations")
    expect not ["Cy", "Di", "Ed"].any(name => body.contains(name))
  })
}
