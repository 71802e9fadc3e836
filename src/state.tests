// These tests break each rule on purpose. The mutations never do, so nothing else would notice if
// one were weakened.
import email { Email }
import ./briefing { Briefing }
import ./company { ada, bo, cy, di, profile }
import ./moves { Move, Proposal }
import ./org { force_boss, Profile }
import ./teams { Place }

// Bo and Cy report to Ada, and Di to Bo. Each leads a team of their own name.
// Di's move to Cy has been sent to Bo.
fn sample_state() -> State {
  var db = State {}
  for (name, boss) in [("ada", none), ("bo", some(ada)), ("cy", some(ada)), ("di", some(bo))] {
    _ = db.org.add(profile(name, team: "Team {name}"), boss)
    db.accounts.put(name, Account(name, "{name}@example.com"))
  }

  plan_move(edit db, di, cy, bo)
  db
}

fn plan_move(edit db: State, id: EmployeeId, new_boss: EmployeeId, manager: EmployeeId) {
  db.moves.put(
    id,
    Move { proposal: Proposal { new_boss, manager }, sent_at: Moment.epoch() }.sealed(),
  )
}

fn draft_move(edit db: State, id: EmployeeId, new_boss: EmployeeId, manager: EmployeeId) {
  db.moves.put(id, Move { proposal: Proposal { new_boss, manager } }.sealed())
}

type Stage = unplanned | drafted | sent

// This move also makes Di a Lead.
fn plan_promotion(edit db: State, stage: Stage) {
  proposal = Proposal { new_boss: cy, manager: bo, new_title: "Lead" }
  match stage {
    :unplanned => db.moves.remove(di)
    :drafted => db.moves.put(di, Move { proposal }.sealed())
    :sent => db.moves.put(di, Move { proposal, sent_at: Moment.epoch() }.sealed())
  }
}

fn make_lead(edit db: State, id: EmployeeId) {
  db.org.set_profile(id, Profile { ..db.org.get(id).profile, title: "Lead" })
}

fn give_address(edit db: State, id: EmployeeId, address: Str) {
  db.org.set_profile(id, Profile { ..db.org.get(id).profile, email: Email.read(address) })
}

fn move_di(edit db: State, new_boss: EmployeeId) {
  db.org.set_boss(di, new_boss)
  db.moves.remove(di)
  announce_di(edit db)
}

fn announcement_of_di() -> Announcement {
  Announcement {
    employee: di,
    name: "di",
    from: Place { boss: "bo", team: "Team bo" },
    to: Place { boss: "cy", team: "Team cy" },
    new_title: "",
    told_by: "bo",
    at: Moment.epoch(),
  }
}

fn announce_di(edit db: State) { db.announcements.put(1, announcement_of_di()) }

// Returns the name of the rule that the edit breaks, or "".
fn broken_by<E>(
  user: Str,
  before: State = sample_state(),
  make_edit: fn(edit State) fails E,
) -> Text {
  role = if user == "planner" { Role.planner } else { Role.employee }
  var after = copy before, tx = saved_state.fake_tx(user, Moment.epoch(), role.rank())
  make_edit(edit after)
  saved_state.run_rules(before, after, edit tx)
  if tx.broken_rule is some(rule) { "{rule.text()}" } else { "" }
}

test "an account can't be given another address, or be changed by a colleague" {
  forged = Account("di", "bo@example.com")
  expect broken_by(each("di", "planner"), db => db.accounts.put("di", forged)).contains("address")
  expect broken_by("bo", db => db.accounts.remove("di")).contains("someone else's account")
  expect broken_by("planner", db => db.accounts.remove("di")) == ""
}

test "a move reaches the chart only by its manager, and only as it was planned" {
  expect broken_by("bo", db => move_di(edit db, cy)) == ""
  expect broken_by("bo", db => move_di(edit db, ada)).contains("when its manager confirms")
  expect broken_by(each("cy", "di", "planner", ""), db => move_di(edit db, cy))
    .contains("when its manager confirms")
}

test "a draft can't be confirmed" {
  var before = sample_state()
  draft_move(edit before, di, cy, bo)
  expect broken_by("bo", before, db => move_di(edit db, cy)).contains("when its manager confirms")
}

test "a title can be corrected unless that person's move would change it" {
  (stage, id) = (each(Stage.all), each(di, cy))
  expect broken_by("planner", db => make_lead(edit db, id)) == ""

  var before = sample_state()
  plan_promotion(edit before, stage)
  broken = broken_by("planner", before, db => make_lead(edit db, id))
  if id == di and stage is not :unplanned {
    expect broken.contains("when its manager confirms")
  } else {
    expect broken == ""
  }
}

test "no step of planning a move shows its title or its line, or changes anyone else" {
  (from, to) = (each(Stage.all), each(Stage.all))
  if from == to { return }
  var before = sample_state()
  plan_promotion(edit before, from)
  expect broken_by("planner", before, db => plan_promotion(edit db, to)) == ""

  // A change that breaks both of these rules is reported under the earlier one.
  movers_rule = if from is :unplanned { "leaves the chart alone" } else { "its manager confirms" }
  for id in [di, cy] {
    expect broken_by("planner", before, db => {
      plan_promotion(edit db, to)
      make_lead(edit db, id)
    }).contains(if id == di { movers_rule } else { "leaves the chart alone" })
  }

  expect broken_by("planner", before, db => {
    plan_promotion(edit db, to)
    _ = db.org.add(profile("vacancy"), cy)
  }).contains("leaves the chart alone")

  expect broken_by("planner", before, db => {
    plan_promotion(edit db, to)
    db.org.set_boss(di, cy)
  }).contains(movers_rule)
}

test "a manager's address can't be changed, removed or added while a move is sent to them" {
  (stage, id) = (each(Stage.all), each(bo, cy, di))
  (from, to) =
    each(("a@example.com", "b@example.com"), ("a@example.com", ""), ("", "b@example.com"))
  var before = sample_state()
  plan_promotion(edit before, stage)
  give_address(edit before, id, from)
  broken = broken_by("planner", before, db => give_address(edit db, id, to))
  if id == bo and stage is :sent {
    expect broken.contains("doesn't stay sent")
  } else {
    expect broken == ""
  }
}

test "a new address lets a change take back that manager's moves, and do no other planning" {
  var before = sample_state()
  plan_promotion(edit before, :sent)
  plan_move(edit before, cy, bo, ada)
  slip = each("", "discard", "reword", "draft", "take back another", "retitle another", "hire")
  broken = broken_by("planner", before, db => {
    give_address(edit db, bo, "new@example.com")
    plan_promotion(edit db, :drafted)
    match slip {
      "discard" => db.moves.remove(di)
      "reword" => draft_move(edit db, di, cy, bo)
      "draft" => draft_move(edit db, bo, cy, ada)
      "take back another" => draft_move(edit db, cy, bo, ada)
      "retitle another" => make_lead(edit db, ada)
      "hire" => _ = db.org.add(profile("vacancy"), cy)
      else => {}
    }
  })

  expect if slip == "" { broken == "" } else { broken.contains("leaves the chart alone") }
}

test "only a planner otherwise changes the chart or the plan" {
  expect broken_by("planner", db => db.org.set_boss(cy, bo)) == ""
  expect broken_by("bo", db => db.org.set_boss(cy, bo)).contains("only a planner")
  expect broken_by("bo", db => db.moves.remove(di)).contains("only a planner")
  expect broken_by("bo", db => plan_move(edit db, cy, bo, bo)).contains("only a planner")
}

test "an announcement comes only with a confirmation, and stays" {
  expect broken_by(each("bo", "planner"), db => announce_di(edit db)).contains("announcement")
  var before = sample_state()
  announce_di(edit before)
  expect broken_by("planner", before, db => db.announcements.remove(1)).contains("announcement")
}

test "an announcement can't get any of its words wrong" {
  right = announcement_of_di()
  mistakes = [
    Announcement { ..right, employee: cy },
    Announcement { ..right, name: "cy" },
    Announcement { ..right, from: Place { ..right.from, boss: "cy" } },
    Announcement { ..right, from: Place { ..right.from, team: "Team cy" } },
    Announcement { ..right, to: Place { ..right.to, boss: "bo" } },
    Announcement { ..right, to: Place { ..right.to, team: "Team bo" } },
    Announcement { ..right, new_title: "Lead" },
    Announcement { ..right, told_by: "ada" },
    Announcement { ..right, at: right.at + 1s },
  ]
  for mistake in mistakes {
    expect broken_by("bo", db => {
      move_di(edit db, cy)
      db.announcements.put(1, mistake)
    }).contains("says what was confirmed")
  }
}

test "a confirmation adds exactly one announcement" {
  expect broken_by("bo", db => {
    move_di(edit db, cy)
    db.announcements.remove(1)
  }) == "every confirmation is announced"

  expect broken_by("bo", db => {
    move_di(edit db, cy)
    db.announcements.put(2, announcement_of_di())
  }).contains("an announcement comes with a confirmation")
}

test "a confirmed title has to be both on the chart and in the announcement" {
  var before = sample_state()
  plan_promotion(edit before, :sent)
  (is_on_chart, is_announced) = (each(false, true), each(false, true))
  broken = broken_by("bo", before, db => {
    move_di(edit db, cy)
    if is_on_chart { make_lead(edit db, di) }
    if is_announced {
      db.announcements.put(1, Announcement { ..announcement_of_di(), new_title: "Lead" })
    }
  })

  expect broken.is_empty() == (is_on_chart and is_announced)
}

test "not even a planner can save a loop, or a move that can't be delivered" {
  expect broken_by("planner", db => force_boss(edit db.org, bo, di)).contains("one tree")
  expect broken_by("planner", db => plan_move(edit db, bo, cy, bo)).contains("their own")
  expect broken_by("planner", db => plan_move(edit db, bo, 99, ada)).contains("on the chart")
  expect broken_by("planner", db => db.org.remove(each(cy, di))) != ""
}

test "a real chart can't be marked as the sample, which would let it be wiped" {
  expect broken_by("planner", db => db.is_sample = true).contains("sample")
}

test "the sample goes whole or not at all, and only by a planner" {
  var before = sample_state()
  before.is_sample = true
  announce_di(edit before)
  expect broken_by("planner", before, db => db.is_sample = false).contains("sample")

  (user, keeps_announcement) = (each("planner", "bo"), each(false, true))
  broken = broken_by(user, before, db => {
    db.is_sample = false
    db.org.clear()
    db.moves.clear()
    if not keeps_announcement { db.announcements.clear() }
  })

  expect broken.is_empty() == (user == "planner" and not keeps_announcement)
}

test "an emptied chart can't stay marked as the sample" {
  var before = sample_state()
  before.is_sample = true
  before.moves.clear()
  expect broken_by("planner", before, db => db.org.remove(di)) == ""
  expect broken_by("planner", before, db => db.org.clear()).contains("last person")
}

// ## Telling a team first

// Bo's move to Cy has been sent to Ada, and his team is Di.
fn team_move(told: [EmployeeId], excused: [EmployeeId] = []) -> Move {
  Move {
    proposal: Proposal { new_boss: cy, manager: ada, tells_team: true },
    sent_at: Moment.epoch(),
    briefing: Briefing { told: Set.of(told), excused: Set.of(excused) },
  }
}

fn state_with(move: Move) -> State {
  var db = sample_state()
  db.moves.put(bo, move.sealed())
  db
}

fn broken_by_saving(user: Str, was: Move, now: Move) -> Text {
  broken_by(user, state_with(was), db => db.moves.put(bo, now.sealed()))
}

test "a manager may change the marks of a move that was sent to them, and nothing else" {
  (was, marked) = (team_move([]), team_move([bo]))
  expect broken_by_saving("ada", was, marked) == ""
  expect broken_by_saving(each("bo", "cy", "di", ""), was, marked).contains("only a planner")
  for slip in [
    team_move([bo], excused: [di]),
    Move { ..marked, sent_at: none },
    Move { ..marked, proposal: Proposal { ..was.proposal, tells_team: false } },
  ] {
    expect broken_by_saving("ada", was, slip).contains("only a planner")
  }

  expect broken_by_saving("ada", Move { ..was, sent_at: none }, Move { ..marked, sent_at: none })
    .contains("only a planner")
  expect broken_by("ada", state_with(was), db => {
    db.moves.put(bo, marked.sealed())
    make_lead(edit db, cy)
  }).contains("only a planner")
}

test "nobody is marked before their leader, along with them, or once their mark has gone" {
  expect broken_by_saving("ada", team_move([bo]), team_move([bo, di])) == ""
  expect broken_by_saving("ada", team_move([bo, di]), team_move([])) == ""
  expect broken_by_saving("ada", team_move([]), team_move([di])).contains("before their leader")
  expect broken_by_saving("ada", team_move([]), team_move([bo, di])).contains("before their leader")
  expect broken_by_saving("ada", team_move([bo, di]), team_move([di]))
    .contains("before their leader")
}

test "a move can't go public while anyone below its mover is neither told nor excused" {
  deep = 5  // Ed, who reports to Di
  (told, excused) = (each(di, deep, cy), each(di, deep, cy))
  var before = state_with(team_move([bo, told], excused: [excused]))
  _ = before.org.add(profile("ed"), di)
  broken = broken_by("ada", before, db => {
    db.org.set_boss(bo, cy)
    db.moves.remove(bo)
    from = Place { boss: "ada", team: "Team ada" }
    db.announcements.put(1, Announcement {
      ..announcement_of_di(),
      employee: bo,
      name: "bo",
      from,
      told_by: "ada",
    })
  })

  is_everyone = told != excused and told != cy and excused != cy
  expect if is_everyone { broken == "" } else { broken.contains("told or excused") }
}

test "a planner's change clears the marks if it changes the news, and otherwise leaves them" {
  was = team_move([bo, di])
  (proposal, is_new_news) = each(
    (Proposal { ..was.proposal, new_boss: di }, true),
    (Proposal { ..was.proposal, new_title: "Lead" }, true),
    (Proposal { ..was.proposal, new_title: " " }, false),
    (Proposal { ..was.proposal, manager: cy, talking_points: "Soon", tells_team: false }, false),
  )
  (kept, cleared) = (Move { ..was, proposal }, Move { proposal })
  (right, wrong) = if is_new_news { (cleared, kept) } else { (kept, cleared) }
  expect broken_by_saving("planner", was, right) == ""
  expect broken_by_saving("planner", was, wrong).contains("clears a move's marks")
}

test "a planner can't mark anyone, even in a new move" {
  marked = team_move([bo])
  expect broken_by_saving("planner", team_move([]), marked).contains("only its manager changes")
  expect broken_by("planner", db => db.moves.put(bo, marked.sealed())) != ""
}
