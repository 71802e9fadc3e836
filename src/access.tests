import calls { Edit, Seen }
import server/access_test { Customer }
import server/request_search
import server/scenarios { TestClient, anonymous }
import server/two_worlds
import ./account { joined, signed_in }
import ./account_admin { id_of, invite_for_code, invited }
import ./company { ada, profile }
import ./conversations
import ./drafts
import ./employees
import ./excuses
import ./main { play }
import ./moves { Proposal }
import ./sample
import ./secrecy { try_remaining_calls }

pub const planner_routes: List<Text> = [
  "/_calls/account_admin/*", "/_calls/employees/*", "/_calls/drafts/*", "/_calls/plan/*",
  "/_calls/excuses/*", "/_calls/sample/*", "/_calls/sending/*",
]

// This fails if a manager can see or confirm another's moves, or use what's only for planners. It
// finds each export by itself.
test "each route keeps users apart" with scenarios {
  set_time_limit(5m)
  access_test.run(play_with_company, set_up_users, [
    :shared("/_calls/account/join"),
    :shared("/_calls/reset/*"),
    :shared("/_calls/chart/show"),
    :shared("/_calls/announcements/*"),
  ])
}

// A real chart always refuses these, so they're searched from the sample.
const load_sample = "POST /_calls/sample/load"
const remove_sample = "POST /_calls/sample/remove"

// A search can't read the code out of a mail. reset.tests and account_admin.tests have scenes for
// this.
const set_password = "POST /_calls/reset/set_password"

test "no generated request breaks a rule or panics" (seed: request_search.Seed) with scenarios {
  set_time_limit(10m)
  request_search.run(play_with_company, seed, set_up_users, except: [
    load_sample,
    remove_sample,
    set_password,
  ])
}

test "nor does one that starts from the sample" (seed: request_search.Seed) with scenarios {
  set_time_limit(10m)
  request_search.run(play_with_sample, seed, set_up_users, except: [set_password], requests: 200)
}

// The first test lets a `:shared` route send anything, so this and secrecy.tests check those.
test "only a planner can tell what an account's email address is" with scenarios {
  set_time_limit(5m)
  two_worlds.run(play, worlds => {
    (admin, (bo, _)) = (signed_in("admin"), invited("bo"))
    _ = worlds.secretly_either(
      owner: admin,
      outsiders: [bo, anonymous()],
      () => admin.post_call(Server.account_admin.invite("Ann", "ann@example.com", :employee)),
      () => admin.post_call(Server.account_admin.invite("Ann", "amy@example.com", :employee)),
    )

    try_remaining_calls(admin, bo)
    try_remaining_calls(admin, anonymous(), refusal: 401)
  })
}

fn play_with_company(scene: fn()) {
  play(() => {
    _ = company.set_up()
    scene()
  })
}

fn play_with_sample(scene: fn()) {
  play(() => {
    signed_in("admin").send(Server.sample.load())
    scene()
  })
}

// This is called for each of two users, on one server. If the test can't make an export work, it
// prints a line to add here, and a release waits for that.
fn set_up_users(name: Str) -> Customer {
  (user, signed_out, admin) = (joined(name), joined("old-{name}"), signed_in("admin"))
  expect signed_out.post("/_calls/sign_out", "").status() == 204
  (leaver, leaver_id) = invited("left-{name}", :planner)
  _ = (invite_for_code(admin, "awaited-{name}"), invite_for_code(admin, "unwanted-{name}"))
  admin.send(Server.account_admin.set_role(id_of(admin, "awaited-{name}"), :planner))
  admin.send(Server.account_admin.withdraw(id_of(admin, "unwanted-{name}")))
  give_moves_to_deliver(admin, user, name)
  revise_and_remove(admin, name)
  _ = admin.send(Server.employees.add_from_spreadsheet("Name,Manager\nimported-{name},{name}"))
  Customer {
    people: [user],
    staff: [copy admin],  // They may see every user's data.
    staff_only: planner_routes,
    refused: [(signed_out, "/_calls/account/me")],
    leavers: [(leaver, admin.new_call(Server.account_admin.set_disabled(leaver_id, true)))],
  }
}

// One is ready to confirm, and the other waits for its team.
fn give_moves_to_deliver(planner: TestClient, user: TestClient, name: Str) {
  manager = planner.send(Server.employees.add(ada, profile(name)))
  mover = planner.send(Server.employees.add(manager, profile("report-of-{name}")))
  leader = planner.send(Server.employees.add(manager, profile("leader-under-{name}")))
  member = planner.send(Server.employees.add(leader, profile("member-under-{name}")))
  company.draft(planner, mover, ada, manager)
  company.draft(planner, leader, ada, manager, tells_team: true)
  company.hand_over(planner, [mover, leader])

  shown = company.seen(planner, leader)
  company.mark(user, leader, [leader])
  company.mark(user, leader, [member])
  user.send(Server.conversations.undo_mark(shown, leader))
  planner.send(Server.excuses.add(shown, member))
  planner.send(Server.excuses.withdraw(shown, member))
}

// A search seldom makes either of these succeed unless it has an example.
fn revise_and_remove(planner: TestClient, name: Str) {
  boss = planner.send(Server.employees.add(ada, profile("boss-for-{name}")))
  mover = planner.send(Server.employees.add(ada, profile("drafted-for-{name}")))
  company.draft(planner, mover, boss, ada)
  saved = company.seen(planner, mover).value.proposal
  _ = planner.send(Server.drafts.revise(mover, Edit.of(saved, Proposal {
    ..saved,
    new_title: "Lead",
  })))

  leaver: Text = "removed-for-{name}"
  id = planner.send(Server.employees.add(ada, profile(leaver)))
  planner.send(Server.employees.remove(id, Seen.of(leaver)))
}
