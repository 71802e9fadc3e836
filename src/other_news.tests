// The notes on a team's list, through the page.
import calls { Edit }
import test_tabs { BrowserTab, becomes_true, css, wait }
import server/scenarios { TestClient }
import ./account { joined, signed_in }
import ./company {
  ada, bo, boss_shown, cy, di, draft, ed, flo, gus, hand_over, mark, profile, progress_shown,
  rename, seen, send_team_move,
}
import ./conversations
import ./drafts
import ./employees
import ./main { play }
import ./moves { Proposal }
import ./sample
import ./sending

with scenarios, test_tabs

fn card_of(mover: EmployeeId) -> Text { ".move:has(h3 a[href='/?person={mover}'])" }

// One card's line, and then its people, each followed by their note.
fn news_shown(tab: BrowserTab, mover: EmployeeId) -> List<Text> {
  tab.texts(css("{card_of(mover)} :is(.other-news, .name, .note)"))
}

fn whos_who(planner: TestClient, name: Str) -> BrowserTab {
  board = planner.open_tab("/plan")
  board.click("Who's who in {name}'s team")
  board
}

fn send_move(planner: TestClient, id: EmployeeId, new_boss: EmployeeId, manager: EmployeeId) {
  draft(planner, id, new_boss, manager, tells_team: true)
  hand_over(planner, [id])
}

const one_has_news = "1 person here has other news"
const two_have_news = "2 people here have other news"
const three_have_news = "3 people here have other news"
const no_notes: List<Text> = ["Di", "Ed", "Flo"]
const di_moves: List<Text> = [two_have_news, "Di", "Own move: to Gus", "Ed", "Flo", "Goes with Di"]

test "a team has no notes and no line while nobody on it moves, even if someone is to join it" {
  play(() => {
    (planner, manager) = send_team_move()
    (tab, board) = (manager.open_tab("/conversations"), whos_who(planner, "Bo"))
    expect news_shown(tab, bo) == no_notes and news_shown(board, bo) == no_notes
    send_move(planner, gus, di, ada)
    wait(3s)
    expect tab.is_visible("I've told Gus")
    expect news_shown(tab, bo) == no_notes and news_shown(board, bo) == no_notes
  })
}

test "someone with a move of their own has a note, and still has to be told" {
  play(() => {
    (planner, manager) = send_team_move()
    send_move(planner, ed, gus, ada)
    (tab, board) = (manager.open_tab("/conversations"), whos_who(planner, "Bo"))
    for screen in [tab, board] {
      expect news_shown(screen, bo) == [one_has_news, "Di", "Ed", "Own move: to Gus", "Flo"]
    }

    mark(manager, bo, [bo])
    mark(manager, bo, [di, flo])
    expect manager.send(Server.conversations.confirm(seen(planner, bo))) fails e
      and e.message.contains("1 person is left")
    wait(3s)
    tab.click("Mark Ed as told")
    expect tab.is_visible(one_has_news)
    for button in ["Confirm Bo's move", "Yes, announce it"] { tab.click(button) }
    expect tab.texts(css(".move h3")) == ["Ed"]
    expect boss_shown(planner, bo) == cy and boss_shown(planner, ed) == bo
  })
}

test "someone below a mover goes with them, and both notes go when that move is confirmed" {
  play(() => {
    (planner, manager) = send_team_move()
    send_move(planner, di, gus, ada)
    (tab, board) = (manager.open_tab("/conversations"), whos_who(planner, "Bo"))
    board.click("Who's who in Di's team")
    for screen in [tab, board] {
      expect news_shown(screen, bo) == di_moves and news_shown(screen, di) == ["Flo"]
    }

    for person in [di, flo] { mark(manager, di, [person]) }
    wait(3s)
    expect progress_shown(tab) == ["0 of 3 told", "1 of 1 told"]
    for button in ["Confirm Di's move", "Yes, announce it"] { tab.click(button) }
    wait(3s)
    expect news_shown(tab, bo) == ["Ed"] and news_shown(board, bo) == ["Ed"]
  })
}

test "a note names the nearest mover, and keeps up with a discard, a change and a new name" {
  play(() => {
    planner = company.set_up()
    _ = planner.send(Server.employees.add(flo, profile("Hal")))
    for (id, new_boss) in [(bo, cy), (di, gus), (flo, ed)] {
      draft(planner, id, new_boss, ada, tells_team: true)
    }

    board = whos_who(planner, "Bo")
    expect news_shown(board, bo) == [
      three_have_news,
      "Di",
      "Own move: to Gus",
      "Ed",
      "Flo",
      "Own move: to Ed",
      "Hal",
      "Goes with Flo",
    ]

    planner.send(Server.drafts.discard(seen(planner, flo)))
    wait(3s)
    expect news_shown(board, bo) == [
      three_have_news,
      "Di",
      "Own move: to Gus",
      "Ed",
      "Flo",
      "Goes with Di",
      "Hal",
      "Goes with Di",
    ]

    saved = seen(planner, di).value.proposal
    _ = planner.send(Server.drafts.revise(di, Edit.of(saved, Proposal { ..saved, new_boss: cy })))
    wait(3s)
    expect board.texts(css(".note")) == ["Own move: to Cy", "Goes with Di", "Goes with Di"]
    rename(planner, cy, "Cyd")
    rename(planner, di, "Dee")
    wait(3s)
    expect board.texts(css(".note")) == ["Own move: to Cyd", "Goes with Dee", "Goes with Dee"]
  })
}

test "in the sample, Victor's team has two notes, and Kenji's has none" {
  play(() => {
    planner = signed_in("admin")
    planner.send(Server.sample.load())
    shown = css(".other-news, .member .name, .note")
    expect whos_who(planner, "Victor Osei").texts(shown) == [
      two_have_news,
      "Carmen Ortiz",
      "Own move: to Ingrid Solberg",
      "Liam Gallagher",
      "Aisha Bello",
      "Goes with Carmen Ortiz",
    ]

    expect whos_who(planner, "Kenji Watanabe").texts(shown) == ["Noor Rahman", "Felix Andersen"]
  })
}

test "a manager has notes about a move only while it's sent to them" {
  play(() => {
    (planner, manager) = send_team_move()
    (tab, board) = (manager.open_tab("/conversations"), whos_who(planner, "Bo"))
    draft(planner, di, gus, ada, tells_team: true)
    wait(3s)
    expect news_shown(tab, bo) == no_notes and news_shown(board, bo) == di_moves
    hand_over(planner, [di])
    wait(3s)
    expect news_shown(tab, bo) == di_moves

    // Flo's move is Cy's to deliver, so Ada can't tell that Flo won't go with Di.
    send_move(planner, flo, ed, cy)
    wait(3s)
    expect news_shown(tab, bo) == di_moves and news_shown(board, bo).last() == "Own move: to Ed"
    planner.send(Server.sending.take_back(seen(planner, di)))
    wait(3s)
    expect news_shown(tab, bo) == no_notes and board.is_visible("Own move: to Gus")
  })
}

test "the manager who delivers a move isn't counted, and their reports don't give their own away" {
  play(() => {
    planner = company.set_up()
    send_move(planner, bo, cy, di)
    send_move(planner, di, gus, ada)
    expect news_shown(joined("Di").open_tab("/conversations"), bo) == ["Ed", "Flo"]
    expect news_shown(whos_who(planner, "Bo"), bo) == [one_has_news, "Ed", "Flo", "Goes with Di"]
  })
}

test "the line counts all of a long list, and notes with the longest names wrap on a phone" {
  set_time_limit(3m)
  play(() => {
    (planner, manager) = send_team_move()
    people = List.filled_by(
      1_000,
      n => "Person {n},{if n % 10 == 0 { "Di" } else { "Person {n - n % 10}" }}",
    )

    _ = planner.send(Server.employees.add_from_spreadsheet("Name,Manager\n{people.join("\n")}"))
    send_move(planner, di, gus, ada)
    (long_di, long_gus) = ("W".repeat(100), "M".repeat(100))
    rename(planner, di, long_di)
    rename(planner, gus, long_gus)
    mark(manager, bo, [bo])
    mark(manager, bo, [flo])

    line = "1,002 people here have other news"
    for screen in [manager.open_tab("/conversations"), whos_who(planner, "Bo")] {
      screen.resize(360, 800)
      expect news_shown(screen, bo)[..6]
        == [line, long_di, "Own move: to {long_gus}", "Ed", "Flo", "Goes with {long_di}"]
      expect not screen.overflows_horizontally(css("html, .move, .team-list, .member, .person"))
      counts = screen.bounding_boxes(css(".team-list .table-count"))
      expect counts.all(count => count.height < 30)  // A long heading leaves its count on one line.

      // Rows with notes are far taller than the list guesses, and its end still has to be in reach.
      expect becomes_true(10s, () => {
        screen.scroll_by(css("{card_of(bo)} .team-list"), 0, 100_000)
        news_shown(screen, bo).has("Person 999")
      })

      screen.type("Find in Bo's team", "Ed")
      wait(1s)
      expect news_shown(screen, bo) == [line, "Ed"]
      screen.click(css("{card_of(bo)} .team-list td button", showing: "Reports to Bo"))
      expect news_shown(screen, bo) == [line]
      screen.click(css("{card_of(bo)} label", text: "Only who's left"))
      expect news_shown(screen, bo) == [line]
    }
  })
}
