import calls { Seen }
import test_tabs { css, open_tab, wait }
import server/scenarios { TestClient }
import ./account { join_by_form, joined, sign_in_by_form, signed_in }
import ./account_admin { invited }
import ./announcements
import ./chart
import ./company { conversation, hand_over, mark, seen }
import ./conversations
import ./employees
import ./main { play }
import ./plan

with scenarios

fn announce_kenji(planner: TestClient, kenji: EmployeeId) {
  hand_over(planner, [kenji])
  daniel = joined("daniel")
  mark(daniel, kenji, [kenji])
  mark(daniel, kenji, conversation(daniel, kenji).team.map(member => member.id))
  daniel.send(Server.conversations.confirm(seen(planner, kenji)))
}

test "the sample's moves tell their teams first, so Daniel's card lists Noor and Felix"
    with test_tabs {
  play(() => {
    planner = signed_in("admin")
    planner.send(Server.sample.load())
    planned = planner.send(Server.plan.overview()).moves
    expect planned.all(it => it.brief.move.proposal.tells_team)
    hand_over(
      planner,
      planned.filter(it => it.brief.manager == "Daniel Reyes").map(it => it.brief.move.id),
    )
    tab = joined("daniel").open_tab("/conversations")
    expect tab.texts(css(".move h3, .member .name"))
      == ["Kenji Watanabe", "Noor Rahman", "Felix Andersen"]
  })
}

test "removing the sample leaves nothing of it" {
  play(() => {
    planner = signed_in("admin")
    planner.send(Server.sample.load())
    cards = planner.send(Server.chart.show())
    kenji =
      cards.first_where(it => it.name == "Kenji Watanabe")?.id else panic("he's in the sample")
    expect cards[0].head_count == 32
    announce_kenji(planner, kenji)

    planner.send(Server.sample.remove())
    expect planner.send(Server.chart.show()).is_empty()
    expect planner.send(Server.announcements.newest_first()).is_empty()
  })
}

test "the sample can't replace a real chart, or be used to wipe one" {
  play(() => {
    planner = company.set_up()
    expect planner.send(Server.sample.load()) fails e and e.message.contains("empty chart")
    expect planner.send(Server.sample.remove()) fails e
      and e.message.contains("already been removed")
    expect planner.send(Server.chart.show()).size == 7
  })
}

test "the sample can be removed while one of its people is a planner" {
  play(() => {
    (planner, (walter, _)) = (signed_in("admin"), invited("walter", :planner))
    planner.send(Server.sample.load())
    expect walter.send(Server.account.me()).employee is not none
    planner.send(Server.sample.remove())
    expect walter.send(Server.chart.show()).is_empty()
  })
}

test "a company that's entered after the sample's people were removed by hand can't be wiped" {
  play(() => {
    planner = signed_in("admin")
    planner.send(Server.sample.load())
    for planned in planner.send(Server.plan.overview()).moves {
      id = planned.brief.move.id
      if planned.brief.name == "Kenji Watanabe" {
        announce_kenji(planner, id)
      } else {
        planner.send(Server.drafts.discard(seen(planner, id)))
      }
    }

    for card in planner.send(Server.chart.show()).sorted_by(it => it.head_count) {
      expect planner.send(Server.sample.is_loaded())
      planner.send(Server.employees.remove(card.id, Seen.of(card.name)))
    }

    _ = planner.send(Server.employees.add_from_spreadsheet("Name,Manager\nAda,\nBo,Ada"))
    expect planner.send(Server.sample.remove()) fails e
      and e.message.contains("already been removed")
    expect planner.send(Server.chart.show()).size == 2
    expect planner.send(Server.announcements.newest_first()).is_empty()
  })
}

test "a planner loads the sample from the page, and removes it" with test_tabs {
  play(() => {
    tab = signed_in("admin").open_tab("/")
    tab.click("Try a sample company")
    expect tab.texts(css(".team .head-count")) == ["32", "12", "8", "4", "7"]
    tab.click("Plan")
    expect [1, 2, 3].map(wave => tab.count(css("#wave-{wave} .move"))) == [4, 3, 1]
    for button in ["Chart", "Remove the sample", "Remove everything"] { tab.click(button) }
    expect tab.is_visible("Nobody is on the chart yet")
  })
}

test "README.md's example works as it's written" with test_tabs {
  set_time_limit(2m)
  play(() => {
    planner = open_tab("/")
    sign_in_by_form(planner, "admin", "a-password")
    for button in ["Try a sample company", "Plan", "Send Carmen Ortiz's move", "Send now"] {
      planner.click(button)
    }

    (liam, walter) = (open_tab("/", browser: "liam"), open_tab("/", browser: "walter"))
    join_by_form(liam, "liam")
    expect liam.texts(css(".team .head-count")) == ["32", "12", "8", "4", "7"]
    liam.click("Announced")
    expect liam.is_visible("Nothing has been announced")

    join_by_form(walter, "walter")
    walter.click(css("a[href='/conversations']"))
    walter.click("Mark Carmen Ortiz as told")
    walter.click("Mark Carmen Ortiz's whole team as told")
    for button in ["Confirm Carmen Ortiz's move", "Yes, announce it"] { walter.click(button) }

    wait(3s)
    expect liam.texts(css(".two-lines > *")) == [
      "Carmen Ortiz", "Now Director of Customer Experience", "Victor Osei", "Support",
      "Ingrid Solberg", "Revenue",
    ]

    liam.click("Chart")
    expect liam.texts(css(".team .head-count")) == ["32", "12", "10", "4", "5"]
  })
}
