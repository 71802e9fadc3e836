import server/access_test { Customer }
import server/request_search
import server/scenarios { TestClient, anonymous }
import server/two_worlds
import ./account { joined, signed_in }
import ./company { ada, profile }
import ./employees
import ./main { play }
import ./people { invited }

// This fails if a manager can see or confirm another's moves, or use what's only for planners. It
// finds each export by itself.
test "each route keeps users apart" with scenarios {
  set_time_limit(5m)
  access_test.run(play_with_company, set_up_users, [
    :shared("/_calls/account/join"),
    :shared("/_calls/reset/*"),
    :shared("/_calls/chart/show"),
    :shared("/_calls/announcements/*"),
  ])
}

test "no generated request breaks a rule or panics" (seed: request_search.Seed) with scenarios {
  set_time_limit(10m)
  request_search.run(play_with_company, seed, set_up_users)
}

// The first test lets a `:shared` route send anything, so this and secrecy.tests check those.
test "only a planner can tell what an account's email address is" with scenarios {
  set_time_limit(5m)
  two_worlds.run(play, worlds => {
    (admin, (bo, _)) = (signed_in("admin"), invited("bo"))
    _ = worlds.secretly_either(
      owner: admin,
      outsiders: [bo, anonymous()],
      () => admin.post_call(Server.people.invite("Ann", "ann@example.com", :employee)),
      () => admin.post_call(Server.people.invite("Ann", "amy@example.com", :employee)),
    )
  })
}

fn play_with_company(scene: fn()) {
  play(() => {
    _ = company.set_up()
    scene()
  })
}

// This is called for each of two users, on one server. If the test can't make an export work, it
// prints a line to add here, and a release waits for that.
fn set_up_users(name: Str) -> Customer {
  (user, signed_out, admin) = (joined(name), joined("old-{name}"), signed_in("admin"))
  expect signed_out.post("/_calls/sign_out", "").status() == 204
  (leaver, leaver_id) = invited("left-{name}", :planner)
  give_move_to_deliver(admin, name)
  Customer {
    people: [user],
    staff: [copy admin],  // They may see every user's data.
    staff_only: [
      "/_calls/people/*", "/_calls/employees/*", "/_calls/drafts/*", "/_calls/plan/*",
      "/_calls/sample/*", "/_calls/sending/*",
    ],
    refused: [(signed_out, "/_calls/account/me")],
    leavers: [(leaver, admin.new_call(Server.people.set_disabled(leaver_id, true)))],
  }
}

fn give_move_to_deliver(planner: TestClient, name: Str) {
  manager = planner.send(Server.employees.add(ada, profile(name)))
  mover = planner.send(Server.employees.add(manager, profile("report-of-{name}")))
  company.draft(planner, mover, ada, manager)
  company.hand_over(planner, [mover])
}
