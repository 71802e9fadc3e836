// The small company that most scenes start from:
//
//     Ada ─┬─ Bo (Sales) ─┬─ Di ── Flo
//          │              └─ Ed
//          └─ Cy (Labs) ──── Gus
import calls { Edit, ExportCall, Seen }
import email { Email }
import test_tabs { BrowserTab, css }
import server/scenarios { TestClient }
import ./account { joined, signed_in }
import ./chart
import ./conversations { Conversation }
import ./drafts
import ./employees { Boss, Details }
import ./moves { Pending, Proposal }
import ./org { EmployeeId, Profile }
import ./plan
import ./sending

pub const ada = 1
pub const bo = 2
pub const cy = 3
pub const di = 4
pub const ed = 5
pub const flo = 6
pub const gus = 7

pub fn profile(name: Str, team: Str = "") -> Profile {
  Profile { name, team, email: Email.read("{name}@example.com") }
}

// Enters the company, and returns its planner.
pub fn set_up() -> TestClient {
  planner = signed_in("admin")
  _ = planner.send(Server.employees.add(none, profile("Ada")))
  _ = planner.send(Server.employees.add(ada, profile("Bo", team: "Sales")))
  _ = planner.send(Server.employees.add(ada, profile("Cy", team: "Labs")))
  for (name, boss) in [("Di", bo), ("Ed", bo), ("Flo", di), ("Gus", cy)] {
    _ = planner.send(Server.employees.add(boss, profile(name)))
  }

  planner
}

pub fn boss_shown(client: TestClient, id: EmployeeId) -> EmployeeId? {
  client.send(Server.chart.show()).first_where(card => card.id == id)?.boss
}

// ## Correcting the chart

// The call that an up-to-date form would make, for a test that sends it in some other way.
pub fn correction(
  planner: TestClient,
  id: EmployeeId,
  change: fn(edit Details),
) -> ExportCall<Details> {
  saved = planner.send(Server.employees.details(id))
  var wanted = copy saved
  change(edit wanted)
  Server.employees.correct(id, Edit.of(saved, wanted))
}

pub fn correct(planner: TestClient, id: EmployeeId, change: fn(edit Details)) {
  _ = planner.send(correction(planner, id, change))
}

pub fn correct_boss(planner: TestClient, id: EmployeeId, boss: EmployeeId?) {
  correct(planner, id, it => it.boss = boss.map(boss_id => Boss { id: boss_id }))
}

pub fn rename(planner: TestClient, id: EmployeeId, name: Str) {
  correct(planner, id, it => it.profile.name = name)
}

// A blank address removes theirs.
pub fn set_address(planner: TestClient, id: EmployeeId, address: Str) {
  correct(planner, id, it => it.profile.email = Email.read(address))
}

// ## Moves

// Unlike the form, this leaves "Tell their team first" off unless it's asked for.
pub fn draft(
  planner: TestClient,
  id: EmployeeId,
  new_boss: EmployeeId,
  manager: EmployeeId,
  tells_team: Bool = false,
  new_title: Str = "",
  talking_points: Str = "",
) {
  proposal = Proposal { new_boss, manager, tells_team, new_title, talking_points }
  planner.send(Server.drafts.add(drafts.NewMove { id, proposal }))
}

// Enters the company, sends Ada a move of Bo to Cy that tells his team first, and returns the
// planner and Ada.
pub fn send_team_move() -> (TestClient, TestClient) {
  planner = set_up()
  draft(planner, bo, cy, ada, tells_team: true)
  hand_over(planner, [bo])
  (planner, joined("Ada"))
}

// Someone's move, as an up-to-date screen would pass it back.
pub fn seen(planner: TestClient, id: EmployeeId) -> Seen<Pending> {
  planned = planner.send(Server.plan.overview()).moves.map(it => it.brief.move)
  Seen.of(planned.first_where(move => move.id == id) else panic("they have no move"))
}

pub fn hand_over(planner: TestClient, ids: [EmployeeId]) {
  planner.send(Server.sending.send(Seen.of(ids.map(id => seen(planner, id).value))))
}

// The manager's card for this person's move.
pub fn conversation(manager: TestClient, mover: EmployeeId) -> Conversation {
  cards = manager.send(Server.conversations.mine())
  cards.first_where(it => it.brief.move.id == mover) else panic("it wasn't sent to them")
}

// Marks these people as told of the mover's move, from an up-to-date screen.
pub fn mark(manager: TestClient, mover: EmployeeId, people: List<EmployeeId>) {
  shown = Seen.of(conversation(manager, mover).brief.move)
  manager.send(Server.conversations.mark(shown, Seen.of(people)))
}

// ## The page

// Picks someone in one of the page's fields.
pub fn choose(tab: BrowserTab, field: Str, name: Str) {
  tab.type(field, name)
  tab.press_in(field, "enter")
}

// The board's Drafts, Blocked, With managers and Announced.
pub fn board_counts(tab: BrowserTab) -> List<Text> { tab.texts(css(".stats dd")) }

// Each team's progress, such as "2 of 3 told", on the board or among a manager's conversations.
pub fn progress_shown(tab: BrowserTab) -> List<Text> { tab.texts(css(".progress")) }
