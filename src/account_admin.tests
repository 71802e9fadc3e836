import tasks
import test_tabs { css }
import server/scenarios { TestClient, anonymous, checkpoint, stored_rows }
import ./account { joined, mailed_code, signed_in }
import ./account_admin
import ./company
import ./main { play }
import ./plan
import ./reset
import ./roles { Role }

// Returns someone whom the first planner has invited, and their account's id.
pub fn invited(name: Str, role: Role = :employee) -> (TestClient, Text) {
  admin = signed_in("admin")
  accept(invite_for_code(admin, name, role))
  (signed_in(name), id_of(admin, name))
}

// Returns the code in the link that they're mailed.
pub fn invite_for_code(planner: TestClient, name: Str, role: Role = :employee) -> Text {
  since = checkpoint()
  planner.send(Server.account_admin.invite(name, "{name}@example.com", role))
  mailed_code(name, since)
}

fn accept(code: Str) {
  anonymous().send(Server.reset.set_password(code, "a-password"))
}

pub fn id_of(staff: TestClient, name: Str) -> Text {
  everyone = staff.send(Server.account_admin.list())
  copy (everyone.first_where(it => it.email == "{name}@example.com") else panic("not listed")).id
}

test "a planner invites another, demotes them, and disables them" with scenarios, test_tabs {
  play(() => {
    (office, since) = (signed_in("admin").open_tab("/account"), checkpoint())
    office.click("Accounts")
    office.type("Their name", "ann")
    office.type("Their email", "ann@example.com")
    office.type("Their role", "planner")
    office.click("Invite")
    anonymous().send(Server.reset.set_password(mailed_code("ann", since), "a-password"))

    ann = signed_in("ann")
    expect ann.send(Server.account_admin.list()).size == 2
    office.click("Change ann@example.com")
    office.click("Make employee")
    expect ann.send(Server.account_admin.list()) fails e and e.kind is :forbidden
    office.click("Change ann@example.com")
    office.click("Disable")
    expect ann.send(Server.account_admin.list()) fails e and e.kind is :signed_out
  })
}

test "making someone a planner asks first, and says what they'll see" with scenarios, test_tabs {
  play(() => {
    (planner, ed) = (company.set_up(), joined("ed"))
    office = planner.open_tab("/people")
    for button in ["Change ed@example.com", "Make planner…"] { office.click(button) }
    expect office.has_text(css("dialog"), "Make ed@example.com a planner?")
    expect office.has_text(css("dialog"), "A planner sees every move")
    office.click("Cancel")
    expect ed.send(Server.plan.overview()) fails e and e.kind is :forbidden

    for button in ["Change ed@example.com", "Make planner…", "Make planner"] {
      office.click(button)
    }

    expect ed.send(Server.plan.overview()) succeeds
  })
}

test "an employee can't invite anyone, give a role or disable an account" with scenarios {
  play(() => {
    (ann, _) = invited("ann")
    inviting = Server.account_admin.invite("cy", "cy@example.com", :planner)
    expect ann.send(inviting) fails e and e.kind is :forbidden
    for account in signed_in("admin").send(Server.account_admin.list()) {
      expect ann.send(Server.account_admin.set_role(account.id, :planner)) fails e
        and e.kind is :forbidden
      expect ann.send(Server.account_admin.set_disabled(account.id, true)) fails e
        and e.kind is :forbidden
    }
  })
}

test "a planner can disable another, even the first, but not themselves" with scenarios {
  play(() => {
    ((ann, ann_id), first) = (invited("ann", :planner), signed_in("admin"))
    ann.send(Server.account_admin.set_disabled(id_of(ann, "admin"), true))
    expect first.send(Server.account_admin.list()) fails e and e.kind is :signed_out
    expect ann.send(Server.account_admin.set_disabled(ann_id, true)) fails e
      and e.kind is :forbidden
  })
}

test "when two planners demote each other at once, one of them is left" with scenarios {
  play(() => {
    ((ann, ann_id), first) = (invited("ann", :planner), signed_in("admin"))
    racers = [
      ann.new_call(Server.account_admin.set_role(id_of(ann, "admin"), :employee)),
      first.new_call(Server.account_admin.set_role(ann_id, :employee)),
    ]
    order = each([0, 1], [1, 0])
    simulate(only: [], () => {
      replies = tasks.map(order, i => racers[i].send())
      expect replies.map(reply => reply.status()).sorted() == [200, 403]
    })

    expect ann.send(Server.account.me()).is_planner != first.send(Server.account.me()).is_planner
  })
}

test "an invitation that was saved without its age counts as working" {
  member = members.Member { id: "bo", name: "bo@example.com", role: 0, invited: true }
  (account, now) = (Account("Bo", member.name), Moment.epoch() + 24h * 20_000)
  var db = State {}
  db.accounts.put(member.id, account)
  expect not invitation_has_expired(db, member, now)
  db.accounts.put(member.id, Account { ..account, invited_until: now })
  expect invitation_has_expired(db, member, now)
}

// ## Withdrawing an invitation

test "withdrawing an invitation ends its link and its role, and frees the address"
    with scenarios, test_tabs {
  play(() => {
    admin = signed_in("admin")
    (code, other_code) = (invite_for_code(admin, "ann", :planner), invite_for_code(admin, "bo"))
    office = admin.open_tab("/people")
    office.click("Change ann@example.com")
    office.click("Withdraw invitation")
    expect not office.screen().contains("ann@example.com")
    expect stored_rows("accounts").size == 2

    expect accept(code) fails e and e.kind is :invalid
    expect anonymous().send(Server.account.sign_in("ann@example.com", "a-password")) fails e
      and e.message == "Those details don't match an account."
    expect not joined("ann").send(Server.account.me()).is_planner

    accept(other_code)
    expect signed_in("bo").send(Server.account.me()).name == "bo"
  })
}

test "only a planner withdraws an invitation, and only before it's accepted" with scenarios {
  play(() => {
    admin = signed_in("admin")
    code = invite_for_code(admin, "ann")
    withdrawing = Server.account_admin.withdraw(id_of(admin, "ann"))
    expect joined("bo").send(withdrawing) fails e and e.kind is :forbidden
    accept(code)
    expect admin.post_call(withdrawing).status() == 409
    expect signed_in("ann").send(Server.account.me()).email == "ann@example.com"
  })
}

test "an invitation can't take over an account, however its address is spelled" with scenarios {
  play(() => {
    ann = joined("ann")
    inviting =
      Server.account_admin.invite("Mal", each("ann@example.com", "ANN@example.com"), :planner)
    expect signed_in("admin").post_call(inviting).status() == 409
    me = ann.send(Server.account.me())
    expect me.name == "ann" and not me.is_planner
  })
}

// ## When its sender stops being a planner

type Removal = disabling | demoting

fn Removal.make(self, planner: TestClient, id: Str) {
  match self {
    :disabling => planner.send(Server.account_admin.set_disabled(id, true))
    :demoting => planner.send(Server.account_admin.set_role(id, :employee))
  }
}

fn Removal.undo(self, planner: TestClient, id: Str) {
  match self {
    :disabling => planner.send(Server.account_admin.set_disabled(id, false))
    :demoting => planner.send(Server.account_admin.set_role(id, :planner))
  }
}

fn account_names(planner: TestClient) -> List<Text> {
  planner.send(Server.account_admin.list()).map(account => account.name)
}

test "disabling or demoting a planner withdraws their unaccepted invitations for good"
    with scenarios {
  play(() => {
    ((ann, ann_id), admin) = (invited("ann", :planner), signed_in("admin"))
    codes = [invite_for_code(ann, "zed", :planner), invite_for_code(ann, "yan")]
    accept(invite_for_code(ann, "wes"))
    other_code = invite_for_code(admin, "xia")

    removal = each(Removal.all)
    removal.make(admin, ann_id)
    expect account_names(admin) == ["Planner", "ann", "wes", "xia"]
    expect stored_rows("accounts").size == 4
    for code in codes { expect accept(code) fails e and e.kind is :invalid }
    removal.undo(admin, ann_id)
    for code in codes { expect accept(code) fails e and e.kind is :invalid }

    accept(other_code)
    for name in ["wes", "xia"] {
      expect signed_in(name).send(Server.account.me()).name == name
    }
  })
}

test "an invitation that's sent again belongs to its latest sender" with scenarios {
  play(() => {
    ((ann, ann_id), admin) = (invited("ann", :planner), signed_in("admin"))
    role = each(Role.all)
    _ = (invite_for_code(ann, "zed", role), invite_for_code(admin, "yan", role))
    (kept, lost) = (invite_for_code(admin, "zed", role), invite_for_code(ann, "yan", role))
    Removal.disabling.make(admin, ann_id)
    expect accept(lost) fails e and e.kind is :invalid
    accept(kept)
    expect signed_in("zed").send(Server.account.me()).is_planner == (role is :planner)
  })
}

test "an invitation that races its sender's removal isn't left open" with scenarios {
  play(() => {
    ((ann, ann_id), admin) = (invited("ann", :planner), signed_in("admin"))
    racers = [
      ann.new_call(Server.account_admin.invite("zed", "zed@example.com", :planner)),
      if each(Removal.all) is :disabling {
        admin.new_call(Server.account_admin.set_disabled(ann_id, true))
      } else {
        admin.new_call(Server.account_admin.set_role(ann_id, :employee))
      },
    ]
    order = each([0, 1], [1, 0])
    simulate(only: [], () => {
      _ = tasks.map(order, i => racers[i].send())
      expect account_names(admin) == ["Planner", "ann"]
    })
  })
}

test "someone who accepts as their sender is disabled is either in or gone" with scenarios {
  play(() => {
    ((ann, ann_id), admin) = (invited("ann", :planner), signed_in("admin"))
    racers = [
      anonymous().new_call(Server.reset.set_password(invite_for_code(ann, "zed"), "a-password")),
      admin.new_call(Server.account_admin.set_disabled(ann_id, true)),
    ]
    first = each(0, 1)
    simulate(only: [], () => {
      replies = tasks.map_index(2, i => racers[(first + i) % 2].send())
      expect replies[1 - first].status() == 200
      expect (replies[first].status() == 200) == account_names(admin).has("zed")
    })
  })
}
