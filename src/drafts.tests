import test_tabs { css, role }
import server/scenarios
import ./account { joined }
import ./chart
import ./company {
  ada, bo, boss_shown, correct_boss, correction, cy, di, draft, ed, flo, gus, seen,
}
import ./employees
import ./main { play }
import ./plan

with scenarios

test "a move that makes no sense is refused, with the reason" {
  play(() => {
    planner = company.set_up()
    draft(planner, flo, cy, di)
    mistakes = [
      (flo, bo, di, "Flo already has a move in the plan."),
      (ada, bo, cy, "Ada is at the top, and can't be moved."),
      (ed, ed, bo, "Nobody can report to themselves."),
      (ed, bo, bo, "Ed already reports to Bo."),
      (di, cy, di, "Di can't deliver their own move."),
      (ed, cy, gus, "Gus isn't a manager."),
      (ed, 99, bo, "That person is no longer on the chart."),
      (ed, cy, 99, "That person is no longer on the chart."),
    ]
    for (id, new_boss, manager, reason) in mistakes {
      expect draft(planner, id, new_boss, manager) fails e and e.message == reason
    }
  })
}

test "a draft can be revised and discarded, but not from a screen that's behind" {
  play(() => {
    planner = company.set_up()
    draft(planner, ed, cy, bo)
    stale = seen(planner, ed)
    first = stale.value.proposal
    expect planner.send(Server.drafts.revise(ed, Edit.of(first, Proposal {
      ..first,
      manager: ed,
    }))) fails e and e.message == "Ed can't deliver their own move."

    _ = planner.send(Server.drafts.revise(ed, Edit.of(first, Proposal {
      new_boss: gus,
      manager: gus,
    })))

    expect planner.send(Server.drafts.discard(stale)) fails e and e.code == "changed_elsewhere"
    planner.send(Server.drafts.discard(seen(planner, ed)))
    expect planner.send(Server.plan.overview()).moves.is_empty() and boss_shown(planner, ed) == bo
  })
}

test "nobody in a move can be removed, and a correction can't announce it early" {
  play(() => {
    planner = company.set_up()
    draft(planner, ed, gus, bo)
    for (id, name) in [(ed, "Ed"), (gus, "Gus")] {
      expect planner.send(Server.employees.remove(id, Seen.of(Text(name)))) fails e
        and e.message == "{name} is part of a planned move. Change the plan first."
    }

    expect correct_boss(planner, ed, gus) fails e and e.message.starts_with("Ed has a planned move")
  })
}

test "nor can the manager who's to deliver it, once they have no reports" with test_tabs {
  play(() => {
    planner = company.set_up()
    draft(planner, ed, di, cy, tells_team: true)
    correct_boss(planner, gus, ada)
    tab = planner.open_tab("/?person={cy}")
    for button in ["Remove Cy", "Remove"] { tab.click(button) }
    expect tab.has_text(role(:alert), "Cy is part of a planned move. Change the plan first.")

    planner.send(Server.drafts.discard(seen(planner, ed)))
    for button in ["Remove Cy", "Remove"] { tab.click(button) }
    expect tab.texts(css(".leader .name, .leader .head-count")) == ["6", "Ada"]
  })
}

test "a correction can't show a move's title early" {
  play(() => {
    (planner, colleague) = (company.set_up(), joined("Gus"))
    draft(planner, ed, cy, bo, new_title: "Chemist")
    reply = planner.post_call(correction(planner, ed, it => it.profile.title = "Chemist"))
    expect colleague.send(Server.chart.show())[ed - 1].title == ""
    expect reply.status() == 400 and reply.contains("only that can change their title")

    renamed = planner.send(correction(planner, ed, it => it.profile = company.profile("Edwin")))
    expect renamed
      == employees.Details { profile: company.profile("Edwin"), boss: employees.Boss { id: bo } }
  })
}
