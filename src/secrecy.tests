// The first four play a scene with a secret and without it, and fail if any call gives an outsider
// a different reply.
import calls { Edit, Seen }
import server/scenarios { TestClient, anonymous, checkpoint, served_routes, wait }
import server/two_worlds
import ./access { planner_routes }
import ./account { joined }
import ./account_admin { invite_for_code }
import ./company {
  ada, bo, conversation, cy, di, draft, ed, flo, gus, hand_over, mark, profile, seen,
}
import ./conversations
import ./drafts
import ./employees
import ./excuses
import ./main { play }
import ./moves { Pending, Proposal }
import ./plan
import ./reset
import ./sample
import ./sending

with scenarios

test "a draft makes no difference to anyone but a planner" {
  set_time_limit(5m)
  two_worlds.run(play, worlds => {
    (planner, mover, manager) = (company.set_up(), joined("Ed"), joined("Bo"))
    proposal = Proposal { new_boss: cy, manager: bo }
    _ = worlds.secretly(
      owner: planner,
      outsiders: [copy mover, copy manager, anonymous()],
      () => planner.post_call(Server.drafts.add(drafts.NewMove { id: ed, proposal })),
    )

    // Neither a lucky guess nor the next person's id gives it away.
    guess = Server.conversations.confirm(Seen.of(Pending { id: ed, proposal, sent_at: none }))
    _ = (mover.post_call(guess), manager.post_call(guess))
    _ = planner.send(Server.employees.add(ada, profile("Hal")))

    hidden = Pending { id: ed, proposal, sent_at: none }
    for (outsider, refusal) in [(mover, 403), (manager, 403), (anonymous(), 401)] {
      try_planners_calls(outsider, hidden, refusal)
      try_managers_calls(outsider, hidden)
      try_remaining_calls(planner, outsider, refusal)
    }
  })
}

// Cy's move would put Ed's in a later wave, but Bo mustn't be able to tell.
test "a sent move makes no difference to the person, their new boss or another manager" {
  set_time_limit(5m)
  two_worlds.run(play, worlds => {
    (planner, other_manager) = (company.set_up(), joined("Bo"))
    draft(planner, ed, gus, bo)
    draft(planner, flo, cy, bo)
    hand_over(planner, [ed, flo])
    outsiders = [joined("Cy"), joined("Di"), copy other_manager]
    _ = worlds.secretly(owner: planner, outsiders: outsiders, () => {
      draft(planner, cy, di, ada)
      planner.post_call(Server.sending.send(Seen.of([seen(planner, cy).value])))
    })

    other_manager.send(Server.conversations.confirm(seen(planner, flo)))
    hidden = Pending { id: cy, proposal: Proposal { new_boss: di, manager: ada }, sent_at: none }
    for outsider in outsiders {
      expect outsider.post_call(Server.conversations.confirm(Seen.of(hidden))).status() == 404
      try_planners_calls(outsider, hidden)
      try_managers_calls(outsider, hidden)
      try_remaining_calls(planner, outsider)
    }
  })
}

// Di is on the hidden move's team, and Bo, who is its mover, is telling Di's own team.
test "marks and excuses make no difference to the mover, their team or another manager" {
  set_time_limit(5m)
  two_worlds.run(play, worlds => {
    (planner, manager, other_manager) = (company.set_up(), joined("Ada"), joined("Bo"))
    draft(planner, di, cy, bo, tells_team: true)
    hand_over(planner, [di])
    outsiders = [joined("Flo"), copy other_manager]
    _ = worlds.secretly(owner: planner, outsiders: outsiders, () => {
      draft(planner, bo, cy, ada, tells_team: true)
      hand_over(planner, [bo])
      mark(manager, bo, [bo])
      mark(manager, bo, [di, flo])
      planner.post_call(Server.excuses.add(seen(planner, bo), ed))
    })

    mark(other_manager, di, [di])
    confirming = Server.conversations.confirm(seen(planner, di))
    expect other_manager.post_call(confirming).contains("1 person is left")
    proposal = Proposal { new_boss: cy, manager: ada, tells_team: true }
    for outsider in outsiders {
      try_planners_calls(outsider, Pending { id: bo, proposal, sent_at: none })
      try_managers_calls(outsider, Pending { id: bo, proposal, sent_at: none })
      try_remaining_calls(planner, outsider)
    }
  })
}

// Ada and Di each have a list that Flo is on. Di's own move is above Flo, and Di isn't on her list.
test "a move of someone on a team makes no difference to the manager who tells that team" {
  set_time_limit(5m)
  (teller, name, mover, is_sent) =
    each((ada, "Ada", di, false), (ada, "Ada", flo, true), (di, "Di", di, true))

  two_worlds.run(play, worlds => {
    (planner, manager) = (company.set_up(), joined(name))
    draft(planner, bo, cy, teller, tells_team: true)
    hand_over(planner, [bo])
    _ = worlds.secretly(owner: planner, outsiders: [copy manager], () => {
      // A draft is assigned to Ada herself, and a sent move goes to Cy.
      draft(planner, mover, gus, if is_sent { cy } else { ada }, tells_team: true)
      if is_sent { hand_over(planner, [mover]) }
      planner.post_call(Server.plan.team(bo))
    })

    expect conversation(manager, bo).team.all(member => member.note is none)
    hidden = Pending { id: mover, proposal: Proposal { new_boss: gus, manager: cy }, sent_at: none }
    try_planners_calls(manager, hidden)
    try_managers_calls(manager, hidden)
    try_remaining_calls(planner, manager)
  })
}

fn try_planners_calls(outsider: TestClient, guess: Pending, refusal: Int = 403) {
  replies = [
    outsider.post_call(Server.drafts.revise(guess.id, Edit.of(guess.proposal, guess.proposal))),
    outsider.post_call(Server.drafts.discard(Seen.of(guess))),
    outsider.post_call(Server.excuses.add(Seen.of(guess), gus)),
    outsider.post_call(Server.excuses.withdraw(Seen.of(guess), gus)),
    outsider.post_call(Server.sending.send(Seen.of([guess]))),
    outsider.post_call(Server.sending.take_back(Seen.of(guess))),
  ]
  expect replies.all(reply => reply.status() == refusal)
}

fn try_managers_calls(outsider: TestClient, guess: Pending) {
  replies = [
    outsider.post_call(Server.conversations.mark(Seen.of(guess), Seen.of([guess.id]))),
    outsider.post_call(Server.conversations.undo_mark(Seen.of(guess), guess.id)),
    outsider.post_call(Server.conversations.confirm(Seen.of(guess))),
  ]
  expect replies.all(reply => reply.status() != 200)
}

// two_worlds can't make up arguments for these by itself.
pub fn try_remaining_calls(planner: TestClient, outsider: TestClient, refusal: Int = 403) {
  replies = [
    outsider.post_call(Server.employees.add_from_spreadsheet("Name,Manager\nHal,Ada")),
    outsider.post_call(Server.sample.load()),
    outsider.post_call(Server.sample.remove()),
  ]
  expect replies.all(reply => reply.status() == refusal)

  code = invite_for_code(planner, "guest-{planner.send(Server.account_admin.list()).size}")
  outsider.send(Server.reset.set_password(code, "a-password"))
  _ = outsider.post_call(Server.account.change_password("a-password", "a-password"))
}

test "a move's words reach no log, metric or mail" {
  play(() => {
    (planner, manager, since) = (company.set_up(), joined("Bo"), checkpoint())
    mover = planner.send(Server.employees.add(bo, profile("Quillon")))
    proposal = Proposal {
      new_boss: cy,
      manager: bo,
      new_title: "Alchemist",
      talking_points: "No raise",
    }

    drafting = Server.drafts.add(drafts.NewMove { id: mover, proposal })
    planner.send(drafting)
    expect planner.send(drafting) fails e and e.message.contains("Quillon")
    hand_over(planner, [mover])
    expect manager.post_call(Server.conversations.mine()).contains("No raise")
    wait(1m)
    expect since.outgoing_calls("MAIL bo@example.com").size == 1
    for secret in ["Quillon", "Alchemist", "No raise"] {
      expect since.places_reached(secret).is_empty()
    }
  })
}

// If a new export fails this, prove it in secrecy.stet, or have it take `Staff`.
test "secrecy.stet covers every call that isn't for planners or for signing in" {
  play(() => {
    paths = served_routes().map(route => route.1).filter(path => {
      not planner_routes.any(pattern => path.starts_with(pattern.replace("*", "")))
    })

    names = paths.filter_map(path => some(Text(try path.strip_prefix("/_calls/"))))
    for_signing_in = [
      "account/change_password", "account/join", "account/sign_in", "reset/send_link",
      "reset/set_password", "session", "sign_out",
    ]

    // "live" is Stet's own, and only runs a page's queries again.
    expect names.filter(name => name != "live" and not for_signing_in.has(name)).sorted() == [
      "account/me", "announcements/newest_first", "chart/show", "conversations/confirm",
      "conversations/mark", "conversations/mine", "conversations/undo_mark",
    ]
  })
}
