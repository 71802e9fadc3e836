// Plays generated reorganizations on the server and on a plain model of NOTES.md, and compares what
// each accepts and what everyone is shown. The proofs would pass a server that refused everything.
import calls { Edit, Seen }
import test_tabs { BrowserTab, css }
import server/scenarios { TestClient, kill, start, wait }
import ./account { joined, signed_in }
import ./account_admin { invited }
import ./announcements
import ./briefing { Member, Progress }
import ./briefs { Brief }
import ./chart
import ./company {
  ada, bo, board_counts, correct, correct_boss, cy, di, ed, flo, gus, hand_over, progress_shown,
  seen, set_address,
}
import ./conversations
import ./drafts { NewMove }
import ./excuses
import ./main { play }
import ./moves { Proposal }
import ./other_news { Note }
import ./plan
import ./sending
import ./teams { Place }

with scenarios, test_tabs

type Someone = Int where 1 <= it <= 7

// Each person starts with the account that has their id. 8 is a spare one, and 0 stands for none.
type Login = Int where 0 <= it <= 8

table Title | text: Str {
  unchanged | ""
  spaces    | "  "
  lead      | "Lead"
  chief     | "Chief"
}

data Terms {
  new_boss: Someone,
  manager: Someone,
  title: Title = :unchanged,
  tells_team: Bool = false,
}

// `everyone` is the whole company but the mover, as from a screen that's far behind.
type Whom = mover | one(Someone) | everyone

type Step =
  | send
  | take_back
  | discard
  | revise(Terms)
  | confirm
  | confirm_as(Login)
  | mark(Whom)
  | undo(Someone)
  | set_excused(Someone, Bool)

// `planned` picks one of the plan's moves by counting round them, so that it seldom misses.
type Action =
  | draft(Someone, Terms)
  | planned(u8, Step)
  | correct_line(Someone, Someone)
  | correct_title(Someone, Title)
  | correct_address(Someone, Login)
  | set_disabled(Someone, Bool)  // the account that they started with
  | crash

type Actions = List<Action> where it.size <= 24

// ## The model

const names: [Str] = ["", "Ada", "Bo", "Cy", "Di", "Ed", "Flo", "Gus", "Other"]

data Planned {
  id: Int,
  terms: Terms,
  is_sent: Bool = false,
  told: List<Int> = [],
  excused: List<Int> = [],
}

fn Whom.ids(self, mover: Int) -> List<Int> {
  match self {
    :mover => [mover]
    :one(id) => [id]
    :everyone => [1, 2, 3, 4, 5, 6, 7].filter(id => id != mover)
  }
}

fn Planned.standing(self, id: Int) -> Text {
  if @told.has(id) { "told" } else if @excused.has(id) { "excused" } else { "left" }
}

// The lists of people go by id, and 0 stands for nobody.
data Model {
  bosses: List<Int> = [0, 0, ada, ada, bo, bo, di, cy],
  titles: List<Text> = ["", "", "", "", "", "", "", ""],
  logins: List<Int> = [0, 1, 2, 3, 4, 5, 6, 7],
  disabled: Set<Int> = Set(),  // logins
  plan: List<Planned> = [],
  announced: List<Text> = [],
}

fn Model.is_within(self, id: Int, leader: Int) -> Bool {
  id == leader or (id != 0 and @is_within(@bosses[id], leader))
}

fn Model.team(self, id: Int) -> Text {
  if id == bo {
    "Sales"
  } else if id == cy {
    "Labs"
  } else if id == 0 {
    ""
  } else {
    @team(@bosses[id])
  }
}

fn Model.to_tell(self, move: Planned) -> List<Int> {
  [1, 2, 3, 4, 5, 6, 7].filter(id => {
    move.terms.tells_team and @is_within(@bosses[id], move.id) and id != move.terms.manager
  })
}

fn Model.words(self, move: Planned) -> Text {
  (from, to) = (@bosses[move.id], move.terms.new_boss)
  "{names[move.id]}: {names[from]}/{@team(from)} > {names[to]}/{@team(to)}"
    + " as {move.terms.title.text.trim()} by {names[move.terms.manager]}"
}

fn Model.makes_sense(self, id: Int, terms: Terms) -> Bool {
  Terms { new_boss, manager, .. } = terms
  id != ada
    and new_boss != id
    and new_boss != @bosses[id]
    and manager != id
    and (manager == new_boss or @bosses.has(manager))
}

fn Model.leads_into_loop(self, id: Int) -> Bool {
  var current = id
  for _ in names {
    move = @plan.first_where(it => it.id == current)
    current = if move is some(found) { found.terms.new_boss } else { @bosses[current] }
  }

  current != 0
}

fn Model.can_sign_in(self, id: Int) -> Bool { @logins[id] != 0 and not @disabled.has(@logins[id]) }

// Returns whether the action is accepted.
fn Model.play(edit self, action: Action) -> Bool {
  match action {
    :draft(id, terms) => {
      if @plan.any(it => it.id == id) or not @makes_sense(id, terms) { return false }
      @plan.push(Planned { id, terms })
    }
    :planned(count, step) => return @take_step(Int(count) % @plan.size, step)
    :correct_line(id, boss) => {
      if boss == @bosses[id] { return true }
      if @plan.any(it => it.id == id) or @is_within(boss, id) { return false }
      @bosses[id] = boss
    }
    :correct_title(id, title) => {
      if title.text == @titles[id] { return true }
      if @plan.any(it => it.id == id and it.terms.title is :lead | :chief) { return false }
      @titles[id] = title.text
    }
    :correct_address(id, login) => {
      if login == @logins[id] { return true }
      if login != 0 and @logins.has(login) { return false }
      @logins[id] = login
      for edit move in @plan {
        if move.terms.manager == id { move.is_sent = false }
      }
    }
    :set_disabled(login, true) => _ = @disabled.add(login)
    :set_disabled(login, false) => _ = @disabled.swap_remove(login)
    :crash => {}
  }

  true
}

fn Model.take_step(edit self, index: Int, step: Step) -> Bool {
  move = @plan[index]
  would_loop = @is_within(move.terms.new_boss, move.id)
  can_deliver = move.is_sent and @can_sign_in(move.terms.manager)
  team = @to_tell(move)
  match step {
    :send => {
      if move.is_sent or would_loop or @leads_into_loop(move.id) { return false }
      if not @can_sign_in(move.terms.manager) { return false }
      @plan[index].is_sent = true
    }
    :take_back => @plan[index].is_sent = false
    :discard => _ = @plan.remove(index)
    :revise(terms) => {
      if move.is_sent or not @makes_sense(move.id, terms) { return false }
      @plan[index].terms = terms
      if terms.new_boss != move.terms.new_boss
          or terms.title.text.trim() != move.terms.title.text.trim() {
        @plan[index].told = []
      }
    }
    :mark(whom) => {
      if not can_deliver or would_loop or not move.terms.tells_team { return false }
      marked =
        whom.ids(move.id).filter(id => id == move.id or (team.has(id) and move.told.has(move.id)))
      if marked.is_empty() { return false }
      @plan[index].told += marked.filter(id => not move.told.has(id))
    }
    :undo(id) => {
      if not can_deliver { return false }
      @plan[index].told.retain(other => other != id and id != move.id)
    }
    :set_excused(id, true) => {
      if not team.has(id) { return false }
      @plan[index].excused.push(id)
    }
    :set_excused(id, false) => @plan[index].excused.retain(other => other != id)
    :confirm_as(caller) => {
      return caller == @logins[move.terms.manager] and @take_step(index, :confirm)
    }
    :confirm => {
      if not can_deliver or would_loop or team.any(id => move.standing(id) == "left") {
        return false
      }

      @announced.insert(0, @words(move))
      @bosses[move.id] = move.terms.new_boss
      if move.terms.title is :lead | :chief { @titles[move.id] = move.terms.title.text }
      _ = @plan.remove(index)
    }
  }

  true
}

// ## The server

fn Terms.proposal(self) -> Proposal {
  Proposal {
    new_boss: @new_boss,
    manager: @manager,
    new_title: @title.text,
    tells_team: @tells_team,
  }
}

// The login that takes this action.
fn Model.caller(self, action: Action) -> Int {
  match action {
    :planned(count, :confirm | :mark(_) | :undo(_)) =>
      @logins[@plan[Int(count) % @plan.size].terms.manager]
    :planned(_, :confirm_as(login)) => login
    else => 0
  }
}

// `clients` goes by login, and has the outside planner at 0.
fn play_on_server(edit clients: List<TestClient>, model: Model, action: Action) {
  planner = copy clients[0]
  match action {
    :draft(id, terms) => planner.send(Server.drafts.add(NewMove { id, proposal: terms.proposal() }))
    :planned(count, step) => {
      move = model.plan[Int(count) % model.plan.size]
      (shown, caller) = (seen(planner, move.id), clients[model.caller(action)])
      match step {
        :send => hand_over(planner, [move.id])
        :take_back => planner.send(Server.sending.take_back(shown))
        :discard => planner.send(Server.drafts.discard(shown, warned_of: move.told.size))
        :revise(terms) => {
          change = Edit.of(shown.value.proposal, terms.proposal())
          _ = planner.send(Server.drafts.revise(move.id, change, warned_of: move.told.size))
        }
        :confirm | :confirm_as(_) => caller.send(Server.conversations.confirm(shown))
        :mark(whom) => caller.send(Server.conversations.mark(shown, Seen.of(whom.ids(move.id))))
        :undo(id) => caller.send(Server.conversations.undo_mark(shown, id))
        :set_excused(id, true) => planner.send(Server.excuses.add(shown, id))
        :set_excused(id, false) => planner.send(Server.excuses.withdraw(shown, id))
      }
    }
    :correct_line(id, boss) => correct_boss(planner, id, boss)
    :correct_title(id, title) => correct(planner, id, it => it.profile.title = title.text)
    :correct_address(id, login) => {
      set_address(planner, id, if login == 0 { "" } else { "{names[login]}@example.com" })
    }
    :set_disabled(login, is_disabled) => {
      account = copy planner.send(Server.account_admin.list())[login].id  // in the order of joining
      planner.send(Server.account_admin.set_disabled(account, is_disabled))
      if not is_disabled { clients[login] = signed_in(names[login]) }
    }
    :crash => {
      kill()
      start([])
    }
  }
}

// A move that only waits for its team counts as one that can be confirmed.
fn Model.would_accept(self, index: Int, step: Step) -> Bool {
  var trial = copy self
  trial.plan[index].told += @to_tell(@plan[index])
  trial.take_step(index, step)
}

// The board offers just the moves that can be sent, and says that just those that can be confirmed
// are with their managers.
fn compare_board(board: BrowserTab, model: Model) {
  wait(3s)
  badges = Map.of(
    board.texts(css(".move h3, .move .badge")).chunks(2).list(),
    it => (copy it[0], copy it[1]),
  )
  var unsent = 0, blocked = 0, with_managers = 0, progress = List<Text>()
  for index, move in model.plan {
    (name, can_confirm) = (names[move.id], model.would_accept(index, :confirm))
    expect board.is_visible("Send {name}'s move") == model.would_accept(index, :send)
    expect (badges.get(name) == "With manager") == can_confirm

    standings = model.to_tell(move).map(id => move.standing(id))
    (told, excused) = (standings.count(it => it == "told"), standings.count(it => it == "excused"))
    words = "{told} of {standings.size} told{if excused > 0 { ", {excused} excused" } else { "" }}"
    if not standings.is_empty() { progress.push(words) }

    if can_confirm {
      with_managers += 1
    } else if move.is_sent
        or model.leads_into_loop(move.id)
        or model.is_within(move.terms.new_boss, move.id) {
      blocked += 1
    } else {
      unsent += 1
    }
  }

  expect board_counts(board)[..3] == ["{unsent}", "{blocked}", "{with_managers}"]
  expect progress_shown(board).sorted() == progress.sorted()
}

fn compare_screens(clients: [TestClient], model: Model) {
  colleague = clients[if model.can_sign_in(ed) { model.logins[ed] } else { 0 }]
  cards = colleague.send(Server.chart.show())
  expect cards.map(card => card.id) == [1, 2, 3, 4, 5, 6, 7]
  for card in cards {
    expect (card.boss else 0) == model.bosses[card.id] and card.title == model.titles[card.id]
    expect card.head_count == cards.count(other => model.is_within(other.id, card.id))
  }

  announced = colleague.send(Server.announcements.newest_first())
    .map(it => { in_words(it.name, it.from, it.to, it.new_title, it.told_by) })

  expect announced == model.announced

  for login in 1..=8 {
    if model.disabled.has(login) {
      expect clients[login].send(Server.conversations.mine()) fails e and e.kind is :signed_out
      continue
    }

    if not model.logins.has(login) and login != cy {
      expect clients[login].send(Server.conversations.mine()) fails e and e.kind is :forbidden
      continue
    }

    listed = clients[login].send(Server.conversations.mine()).map(it => {
      Brief { move, name, from, to, manager: teller, .. } = it.brief
      (in_words(name, from, to, move.proposal.new_title.trim(), teller), it.is_on_hold)
    })

    sent = model.plan
      .filter(it => it.is_sent and model.logins[it.terms.manager] == login)
      .sorted_by(it => it.id)
    expect listed == sent.map(it => (model.words(it), model.is_within(it.terms.new_boss, it.id)))
    expect clients[login].send(Server.conversations.mine())
        .map(it => (it.is_mover_told, in_rows(it.team)))
      == sent.map(it => (it.told.has(it.id), model.rows(it, login)))
  }

  for planned in clients[0].send(Server.plan.overview()).moves {
    move = model.plan.first_where(it => it.id == planned.brief.move.id) else panic("it's planned")
    standings = model.to_tell(move).map(id => move.standing(id))
    expect in_rows(clients[0].send(Server.plan.team(move.id))) == model.rows(move, 0)
    expect planned.progress == Progress {
      size: standings.size,
      told: standings.count(it => it == "told"),
      excused: standings.count(it => it == "excused"),
      heard: move.told.size,
      is_mover_told: move.told.has(move.id),
    }
  }
}

// The outside planner's login is 0, and Cy's is a planner's too.
fn Model.may_see(self, login: Int, move: Planned) -> Bool {
  login == 0 or login == cy or (move.is_sent and @logins[move.terms.manager] == login)
}

fn Model.note(self, card: Planned, id: Int, login: Int) -> Note? {
  var current = id
  while current != card.id {
    if @plan.first_where(it => it.id == current and @may_see(login, it)) is some(move) {
      if current == id { return :own_move(names[move.terms.new_boss]) }
      return :goes_with(names[current])
    }

    current = @bosses[current]
  }

  none
}

fn Model.rows(self, move: Planned, login: Int) -> List<(Text, Note?)> {
  @to_tell(move).map(id => {
    ("{names[id]} under {names[@bosses[id]]}: {move.standing(id)}", @note(move, id, login))
  })
}

fn in_rows(team: [Member]) -> List<(Text, Note?)> {
  team
    .sorted_by(it => it.id)
    .map(it => ("{it.name} under {it.boss_name}: {it.standing.name}", it.note))
}

fn in_words(name: Str, from: Place, to: Place, title: Str, teller: Str) -> Text {
  "{name}: {from.boss}/{from.team} > {to.boss}/{to.team} as {title} by {teller}"
}

// Every run begins with moves to confirm, of which Bo's and Cy's would together make a loop.
const opening: List<Action> = [
  :draft(bo, Terms { new_boss: cy, manager: ada, title: :chief }),
  :draft(cy, Terms { new_boss: di, manager: di }),
  :draft(di, Terms { new_boss: ada, manager: cy, title: :lead }),
  :planned(0, :send),
  :planned(1, :send),
  :planned(2, :send),
]

// Or else with two teams partly told, one inside the other, and a move that would add to both.
const team_opening: List<Action> = [
  :draft(bo, Terms { new_boss: cy, manager: ada, tells_team: true }),
  :draft(di, Terms { new_boss: ed, manager: bo, tells_team: true }),
  :draft(gus, Terms { new_boss: di, manager: cy, tells_team: true }),
  :planned(0, :send),
  :planned(1, :send),
  :planned(2, :send),
  :planned(0, :mark(:mover)),
  :planned(0, :mark(:everyone)),
  :planned(1, :mark(:mover)),
  :planned(1, :set_excused(flo, true)),
]

fn compare(actions: [Action], first: [Action] = opening) {
  play(() => {
    var clients: List<TestClient> = [company.set_up()], model = Model {}

    // Cy is a planner as well as a manager.
    for name in names[1..] {
      clients.push(if name == "Cy" { invited("cy", :planner).0 } else { joined(name) })
    }

    board = clients[0].open_tab("/plan")
    for action in first + actions {
      if action is :planned(_, _) and model.plan.is_empty() { continue }
      before = copy model
      if model.play(action) {
        play_on_server(edit clients, before, action)
      } else {
        expect play_on_server(edit clients, before, action) fails e
          and (e.kind is :invalid | :not_found | :forbidden
            or (e.kind is :signed_out and before.disabled.has(before.caller(action))))
      }

      compare_screens(clients, model)
      compare_board(board, model)
    }
  })
}

test "the server agrees with a plain model of a reorganization" (actions: Actions) {
  set_time_limit(10m)
  compare(actions)
}

// Most steps here are about the briefings, which few of the last test's reach.
type TeamAction = step(u8, Step) | mark(u8, Whom) | confirm(u8) | replan(u8, Terms) | other(Action)
type TeamActions = List<TeamAction> where it.size <= 10

test "it agrees about who has been told, and when a team's move can go public" (
  actions: TeamActions,
) {
  set_time_limit(10m)
  compare(actions.flat_map(action => action.in_full()), first: team_opening)
}

fn TeamAction.in_full(self) -> List<Action> {
  match self {
    :step(count, step) => [:planned(count, step)]
    :mark(count, whom) => [:planned(count, :mark(whom))]
    :confirm(count) => [:planned(count, :confirm)]
    :replan(count, terms) => [
      :planned(count, :take_back),
      :planned(count, :revise(terms)),
      :planned(count, :send),
    ]
    :other(action) => [action]
  }
}

// Bo's team has two moves, one below the other. Cy is a planner, and Di is on the team.
test "it agrees about the notes, whoever delivers each of three moves in one line" {
  set_time_limit(5m)
  compare([], first: [
    :draft(bo, Terms { new_boss: cy, manager: each(ada, cy, di), tells_team: true }),
    :correct_line(ed, flo),
    :draft(di, Terms { new_boss: gus, manager: each(ada, cy) }),
    :draft(flo, Terms { new_boss: ada, manager: each(ada, di), tells_team: true }),
    :planned(0, :send),
    :planned(1, :send),
    :planned(2, :send),
    :planned(2, :take_back),
    :planned(1, :confirm),
  ])
}

test "it agrees in every order of confirming the opening's moves, and then a second move" {
  set_time_limit(2m)
  compare([
    :planned(each(0, 1, 2), :confirm),
    :planned(each(0, 1), :confirm),
    :planned(1, :confirm),
    :planned(0, :confirm),
    :draft(bo, Terms { new_boss: ada, manager: ada, title: :spaces }),
    :planned(0, :send),
    :planned(0, :confirm),
  ])
}
