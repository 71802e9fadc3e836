// Telling a team first, through the page.
import test_tabs { BrowserTab, css, role, wait }
import server/scenarios
import ./account { joined }
import ./company {
  ada, bo, board_counts, boss_shown, choose, correct_boss, cy, di, draft, ed, flo, gus, hand_over,
  mark, profile, progress_shown, seen, send_team_move,
}
import ./employees
import ./excuses
import ./main { play }
import ./org { Profile }
import ./sending

with scenarios, test_tabs

fn rows(tab: BrowserTab) -> List<Text> {
  tab.texts(css(".member .name, .member .standing")).chunks(2).list().map(it => it.join(": "))
}

test "a manager marks the mover, a branch and one person, and then confirms" {
  play(() => {
    (planner, manager) = send_team_move()
    tab = manager.open_tab("/conversations")
    expect rows(tab) == ["Di: To tell", "Ed: To tell", "Flo: To tell"]
    expect tab.has_text(css("table"), "Reports to Bo")
      and tab.has_text(css("table"), "Reports to Di")
    expect tab.is_disabled("Mark Di as told") and tab.is_disabled("Mark Bo's whole team as told")

    tab.click("Mark Bo as told")
    tab.click("Mark Di and everyone below as told")
    expect rows(tab) == ["Di: Told", "Ed: To tell", "Flo: Told"]
      and progress_shown(tab) == ["2 of 3 told"]
    expect tab.is_visible("Left to tell: Ed") and tab.is_visible("1 left")
    expect tab.is_disabled("Confirm Bo's move")

    tab.click("Mark Ed as told")
    expect tab.is_visible("Ready") and boss_shown(planner, bo) == ada
    tab.click("Confirm Bo's move")
    tab.click("Yes, announce it")
    expect boss_shown(planner, bo) == cy
  })
}

test "a manager sees who's excused, and is warned that undoing the mover's mark undoes them all" {
  play(() => {
    (planner, manager) = send_team_move()
    planner.send(Server.excuses.add(seen(planner, bo), flo))
    tab = manager.open_tab("/conversations")
    expect rows(tab).has("Flo: Excused") and progress_shown(tab) == ["0 of 3 told, 1 excused"]
    for button in ["Mark Bo as told", "Mark Bo's whole team as told", "Undo Ed's mark"] {
      tab.click(button)
    }

    expect rows(tab) == ["Di: Told", "Ed: To tell", "Flo: Told"]

    tab.click("Undo Bo's mark")
    expect tab.has_text(css("dialog"), "this undoes every mark")
    tab.click("Cancel")
    expect progress_shown(tab) == ["2 of 3 told"]
    tab.click("Undo Bo's mark")
    tab.click("Undo all marks")
    expect rows(tab) == ["Di: To tell", "Ed: To tell", "Flo: Excused"]

    correct_boss(planner, cy, ed)
    wait(3s)
    expect tab.is_visible("On hold") and tab.is_disabled("Mark Bo as told")
  })
}

test "someone's branch reaches past the manager who delivers the move" {
  play(() => {
    planner = company.set_up()
    _ = planner.send(Server.employees.add(flo, profile("Hal")))
    draft(planner, bo, cy, flo, tells_team: true)
    hand_over(planner, [bo])
    tab = joined("Flo").open_tab("/conversations")
    tab.click("Mark Bo as told")
    tab.click("Mark Di and everyone below as told")
    expect rows(tab) == ["Di: Told", "Ed: To tell", "Hal: Told"]
  })
}

test "marking the whole team leaves out someone who was hired as the request travelled" {
  play(() => {
    (planner, manager) = send_team_move()
    mark(manager, bo, [bo])
    tab = manager.open_tab("/conversations")
    tab.set_network(:late_request(2s))
    tab.click("Mark Bo's whole team as told")
    _ = planner.send(Server.employees.add(di, profile("Hal")))
    tab.set_network(:ok)
    wait(10s)
    expect progress_shown(tab) == ["3 of 4 told"] and tab.is_visible("Left to tell: Hal")
  })
}

test "a hire who appears on an open card isn't marked with the rest until that's been pointed out" {
  play(() => {
    (planner, manager) = send_team_move()
    mark(manager, bo, [bo])
    tab = manager.open_tab("/conversations")
    _ = planner.send(Server.employees.add(di, profile("Hal")))
    wait(3s)
    (button, marked) =
      each(("Mark Bo's whole team as told", 4), ("Mark Di and everyone below as told", 3))
    tab.click(button)
    expect progress_shown(tab) == ["0 of 4 told"] and tab.has_text(role(:alert), "Hal joined")
    tab.click(button)
    expect progress_shown(tab) == ["{marked} of 4 told"]
  })
}

test "once a team has gone, its mover's mark stays on the card until it's undone" {
  play(() => {
    planner = company.set_up()
    draft(planner, di, cy, bo, tells_team: true)
    hand_over(planner, [di])
    tab = joined("Bo").open_tab("/conversations")
    tab.click("Mark Di as told")
    correct_boss(planner, flo, bo)
    wait(3s)
    shown = css(".move :is(.badge, h4, button)")
    expect tab.texts(shown) == ["Ready", "1. Tell Di", "Told", "Undo", "I've told Di"]
    for button in ["Undo Di's mark", "Undo all marks"] { tab.click(button) }
    expect tab.texts(shown) == ["Ready", "I've told Di"]
  })
}

test "if a move changes under an open card, the next mark or undo is stopped once" {
  set_time_limit(2m)
  (button, told) = each(
    ("Mark Di as told", 2),
    ("Mark Di and everyone below as told", 3),
    ("Mark Bo's whole team as told", 3),
    ("Undo Ed's mark", 0),
  )

  play(() => {
    (planner, manager) = send_team_move()
    for person in [bo, ed] { mark(manager, bo, [person]) }
    tab = manager.open_tab("/conversations")

    // The page doesn't see the move go, so its card stays.
    tab.set_network(:offline)
    wait(1s)
    planner.send(Server.sending.take_back(seen(planner, bo)))
    hand_over(planner, [bo])
    tab.set_network(:ok)
    wait(1m)

    tab.click(button)
    expect progress_shown(tab) == ["1 of 3 told"] and tab.has_text(role(:alert), "changed")
    wait(1s)
    tab.click(button)
    expect progress_shown(tab) == ["{told} of 3 told"]
  })
}

test "one row's button doesn't wait for another's" {
  play(() => {
    (_, manager) = send_team_move()
    mark(manager, bo, [bo])
    tab = manager.open_tab("/conversations")
    tab.set_network(:late_request(5s))
    for button in ["Mark Di as told", "Mark Ed as told"] { tab.click(button) }
    expect progress_shown(tab) == ["0 of 3 told"]
    tab.set_network(:ok)
    wait(30s)
    expect rows(tab) == ["Di: Told", "Ed: Told", "Flo: To tell"]
  })
}

test "a double click on Mark doesn't land on Undo" {
  play(() => {
    (_, manager) = send_team_move()
    mark(manager, bo, [bo])
    tab = manager.open_tab("/conversations")
    tab.double_click("Mark Ed as told")
    expect rows(tab).has("Ed: Told")
  })
}

// ## The board

test "the board shows a team's progress and who's who, and a planner excuses someone there" {
  play(() => {
    (planner, manager) = send_team_move()
    tab = planner.open_tab("/plan")
    tab.click("Who's who in Bo's team")
    expect progress_shown(tab) == ["0 of 3 told"] and tab.is_visible("Bo hasn't been told yet")
    mark(manager, bo, [bo])
    mark(manager, bo, [di, ed])
    wait(3s)
    expect progress_shown(tab) == ["2 of 3 told"] and tab.is_visible("Bo has been told")
    expect board_counts(tab) == ["0", "0", "1", "0 of 1"] and tab.is_visible("With manager")

    tab.click("Excuse Flo")
    expect progress_shown(tab) == ["2 of 3 told, 1 excused"]
    expect rows(tab) == ["Di: Told", "Ed: Told", "Flo: Excused"]
    tab.click("Withdraw Flo's excuse")
    expect progress_shown(tab) == ["2 of 3 told"] and tab.is_visible("Left to tell: Flo")
  })
}

test "someone who's both told and excused stays told when their excuse is withdrawn" {
  play(() => {
    (planner, manager) = send_team_move()
    planner.send(Server.excuses.add(seen(planner, bo), flo))
    tab = manager.open_tab("/conversations")
    for button in ["Mark Bo as told", "Mark Bo's whole team as told"] { tab.click(button) }

    board = planner.open_tab("/plan")
    board.click("Who's who in Bo's team")
    expect progress_shown(board) == ["3 of 3 told"]
    expect board.is_visible("Nobody on the team is left to tell")
    expect board.texts(css(".member button")) == ["Withdraw excuse"]
    board.click("Withdraw Flo's excuse")
    wait(3s)
    expect tab.is_visible("Ready")

    tab.click("Undo Flo's mark")
    expect progress_shown(tab) == ["2 of 3 told"] and tab.is_visible("1 left")
    expect rows(tab) == ["Di: Told", "Ed: Told", "Flo: To tell"]
  })
}

test "in a draft's list, namesakes have their addresses, and bosses of one name have a group each" {
  play(() => {
    planner = company.set_up()
    other_di = planner.send(Server.employees.add(bo, Profile { ..profile("di2"), name: "Di" }))
    _ = planner.send(Server.employees.add(other_di, profile("Hal")))
    draft(planner, bo, cy, ada, tells_team: true)
    tab = planner.open_tab("/plan")
    tab.click("Who's who in Bo's team")
    expect tab.texts(css(".member small")) == ["di@example.com", "di2@example.com"]
    expect tab.count(css("td"), showing: "Reports to Di") == 2
    tab.click("Excuse Hal")
    expect progress_shown(tab) == ["0 of 5 told, 1 excused"]
  })
}

test "the board stops saying that a manager hasn't heard of their own move once they're marked" {
  play(() => {
    (planner, manager) = send_team_move()
    draft(planner, ed, gus, bo, tells_team: true)
    tab = planner.open_tab("/plan")
    expect tab.is_visible("Bo hasn't heard about their own move yet")
    mark(manager, bo, [bo])
    wait(3s)
    expect not tab.is_visible("Bo hasn't heard about their own move yet")
  })
}

// ## The form

test "a new draft tells its team first, unless the planner turns that off" {
  play(() => {
    tab = company.set_up().open_tab("/plan?draft_for={bo}")
    choose(tab, "Will report to", "Cy")
    expect tab.is_checked("Tell their team first")
    tab.click("Save draft")
    expect progress_shown(tab) == ["0 of 3 told"]

    for button in ["Edit Bo's move", "Tell their team first", "Save draft", "Edit Bo's move"] {
      tab.click(button)
    }

    expect progress_shown(tab).is_empty() and not tab.is_checked("Tell their team first")
  })
}

const two_heard = "2 people have already heard"

test "a planner is warned of who has heard before a discard or new news, and not otherwise" {
  play(() => {
    (planner, manager) = send_team_move()
    mark(manager, bo, [bo])
    mark(manager, bo, [di])
    planner.send(Server.excuses.add(seen(planner, bo), flo))
    planner.send(Server.sending.take_back(seen(planner, bo)))
    tab = planner.open_tab("/plan")
    tab.click("Edit Bo's move")
    tab.type("Talking points", "Same desks.")
    choose(tab, "Manager who tells them", "Cy")
    tab.click("Save draft")
    expect progress_shown(tab) == ["1 of 3 told, 1 excused"] and not tab.is_visible(css("dialog"))

    tab.click("Discard Bo's move")
    expect tab.has_text(css("dialog"), two_heard)
    tab.click("Cancel")

    (field, typed) = each(("Will report to", "Gus"), ("New title", "Chief"))
    tab.click("Edit Bo's move")
    if field == "New title" { tab.type(field, typed) } else { choose(tab, field, typed) }
    tab.click("Save draft")
    expect tab.has_text(css("dialog.confirm"), two_heard)
    tab.click("Go back")
    expect tab.value(field) == typed and progress_shown(tab) == ["1 of 3 told, 1 excused"]
    for button in ["Save draft", "Change it", "Who's who in Bo's team"] { tab.click(button) }
    expect progress_shown(tab) == ["0 of 3 told, 1 excused"]
      and tab.is_visible("Bo hasn't been told yet")
  })
}

test "a move that people have heard of can be discarded, after the warning" {
  play(() => {
    (planner, manager) = send_team_move()
    mark(manager, bo, [bo])
    tab = planner.open_tab("/plan")
    for button in ["Take back Bo's move", "Take it back", "Discard Bo's move"] { tab.click(button) }
    expect tab.has_text(css("dialog"), "1 person has already heard")
    tab.click("Discard it")
    expect tab.is_visible("No moves yet")
  })
}

// ## Large teams and narrow windows

fn expect_card_fits(tab: BrowserTab) {
  expect not tab.overflows_horizontally(css("html, .move, .team-list, .member, .team-list td"))
  card = tab.bounding_box(css(".move"))
  expect tab.bounding_boxes(css(".move button"))
    .all(it => card.x <= it.x and it.x + it.width <= card.x + card.width)
}

test "a team of 1,003 is marked in one action, and the one who's left is named, on a phone" {
  set_time_limit(3m)
  play(() => {
    (planner, manager) = send_team_move()
    people = List.filled_by(
      1_000,
      n => "Person {n},{if n % 10 == 0 { "Bo" } else { "Person {n - n % 10}" }}",
    )
    _ = planner.send(Server.employees.add_from_spreadsheet("Name,Manager\n{people.join("\n")}"))
    tab = manager.open_tab("/conversations")
    tab.resize(360, 800)
    expect tab.is_visible("Left to tell: Di, Ed, Person 0, Person 10, Person 20 and 998 more")
    tab.click("Mark Bo as told")
    tab.click("Mark Bo's whole team as told")
    expect progress_shown(tab) == ["1,003 of 1,003 told"]

    tab.type("Find in Bo's team", "Person 777")
    tab.click("Undo Person 777's mark")
    tab.reload()
    expect tab.is_visible("Left to tell: Person 777") and tab.is_disabled("Confirm Bo's move")
    expect_card_fits(tab)

    board = planner.open_tab("/plan")
    board.resize(360, 800)
    board.click("Who's who in Bo's team")
    expect progress_shown(board) == ["1,002 of 1,003 told"]
      and board.is_visible("Left to tell: Person 777")
    expect_card_fits(board)

    tab.click("Only who's left")
    expect rows(tab) == ["Person 777: To tell"]
    for button in ["Mark Person 777 as told", "Confirm Bo's move", "Yes, announce it"] {
      tab.click(button)
    }

    expect boss_shown(planner, bo) == cy
  })
}

test "a team with the longest names fits both cards in any window" {
  play(() => {
    (planner, manager) = (company.set_up(), joined("Ada"))
    long = "W".repeat(100)
    var line: List<Int> = [ada]
    for count in 0..10 {
      person = Profile { ..profile("{"w".repeat(60)}{count}"), name: long, title: long }
      line.push(planner.send(Server.employees.add(line[count], person)))
    }

    draft(planner, line[1], cy, ada, tells_team: true)
    hand_over(planner, [line[1]])
    planner.send(Server.excuses.add(seen(planner, line[1]), line[2]))
    mark(manager, line[1], [line[1]])
    mark(manager, line[1], [line[2]])
    (tab, board) = (manager.open_tab("/conversations"), planner.open_tab("/plan"))
    board.click("Who's who in {long}'s team")
    for width in [1280, 769, 360] {
      for screen in [tab, board] {
        screen.resize(width, 800)
        expect_card_fits(screen)
      }
    }
  })
}
