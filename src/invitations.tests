// Plays generated changes to accounts on the server and on a plain model of NOTES.md, and compares
// who is listed, whose links let them in, who can be taken off the chart, and who is sent moves.
import calls { Seen }
import server/scenarios { anonymous, day, move_clock }
import ./account { joined, signed_in }
import ./account_admin { id_of, invite_for_code, invited }
import ./chart
import ./company { ada, bo, draft, ed, profile, seen, set_address }
import ./employees
import ./main { play }
import ./plan
import ./reset
import ./roles { Role }
import ./sending

type Someone = ann | bo | yan | zed

type Days = Int where 1 <= it <= 8

// The first planner takes each step that doesn't say who does.
type Step =
  | invite(sender: Someone, role: Role)
  | accept
  | withdraw
  | set_role(Role)
  | set_disabled(Bool)
  | pass_days(Days)

type Steps = List<(Someone, Step)> where it.size <= 12

// Only someone who hasn't accepted has a `sender`. `link` is the one that should work.
data ModelAccount {
  role: Role,
  is_disabled: Bool = false,
  sender: Someone? = none,
  link: Text? = none,
  days_old: Int = 0,
}

// `links` has every one that was mailed.
data Model { accounts: Map<Someone, ModelAccount> = Map(), links: List<Text> = [] }

fn Model.is_planner(self, who: Someone) -> Bool {
  @accounts.get(who) is some(it)
    and it.role is :planner
    and not it.is_disabled
    and it.sender is none
}

// Skips a step that the server should refuse, which account_admin.tests tries.
fn Model.play(edit self, who: Someone, step: Step) {
  (admin, account) = (signed_in("admin"), copy @accounts.get(who))
  match step {
    :invite(sender, role) => {
      if not @is_planner(sender) { return }
      if account is some(it) and (it.sender is none or it.is_disabled) { return }
      link = invite_for_code(signed_in(sender.name), who.name, role)
      @accounts[who] = ModelAccount { role, sender, link }
      @links.push(link)
    }
    :accept => {
      anonymous().send(Server.reset.set_password(account?.link else return, "a-password"))
      @accounts[who] = ModelAccount { role: account?.role else return }
    }
    :withdraw => {
      if account?.sender is none { return }
      admin.send(Server.account_admin.withdraw(id_of(admin, who.name)))
      _ = @accounts.swap_remove(who)
    }
    :set_role(role) => {
      @accounts[who] = ModelAccount { ..(account else return), role }
      admin.send(Server.account_admin.set_role(id_of(admin, who.name), role))
    }
    :set_disabled(is_disabled) => {
      was = account else return
      @accounts[who] = ModelAccount {
        ..was,
        is_disabled,
        link: if is_disabled { none } else { was.link },
      }

      admin.send(Server.account_admin.set_disabled(id_of(admin, who.name), is_disabled))
    }
    :pass_days(days) => {
      move_clock(day * days)
      for _, edit it in @accounts {
        it.days_old += days
        if it.days_old >= 7 { it.link = none }
      }
    }
  }

  // An invitation lasts only while its sender is a planner.
  planners = Someone.all.filter(person => @is_planner(person))
  @accounts.retain((_, it) => it.sender is none or planners.any(person => it.sender == person))
}

fn Model.compare_list(self) {
  listed = signed_in("admin")
    .send(Server.account_admin.list())[1..]
    .map(it => (it.name, it.role, it.is_disabled, it.is_invited, it.is_expired))
  expected = @accounts.map((who, it) => {
    is_invited = it.sender is not none
    (Text(who.name), it.role, it.is_disabled, is_invited, is_invited and it.link is none)
  })

  expect listed.sorted_by(it => it.0) == expected.sorted_by(it => it.0)
}

const opening: List<(Someone, Step)> = [
  (:zed, :invite(:ann, :planner)), (:yan, :invite(:bo, :employee)),
]

fn play_all(steps: Steps) -> Model {
  var model = Model {}
  for who in [Someone.ann, Someone.bo] {
    _ = invited(who.name, :planner)
    model.accounts[who] = ModelAccount { role: :planner }
  }

  for (who, step) in opening + steps {
    model.play(who, step)
    model.compare_list()
  }

  model
}

test "a link lets someone in only if its sender has been a planner ever since" (steps: Steps)
    with scenarios {
  set_time_limit(5m)
  play(() => {
    model = play_all(steps)
    for link in model.links {
      reply = anonymous().post_call(Server.reset.set_password(link, "a-password"))
      expect (reply.status() == 200) == model.accounts.any((_, it) => it.link == link)
    }
  })
}

fn Model.use_links(self) {
  for link in @links {
    _ = anonymous().post_call(Server.reset.set_password(link, "a-password"))
  }
}

fn can_sign_in(name: Str) -> Bool {
  anonymous().post_call(Server.account.sign_in("{name}@example.com", "a-password")).status() == 200
}

// The first planner is on the chart too, and tries to remove themselves.
test "whoever is taken off the chart sees neither it nor the plan, and only planners are kept" (
  steps: Steps,
) with scenarios {
  set_time_limit(5m)
  play(() => {
    (model, admin) = (play_all(steps), signed_in("admin"))
    _ = admin.send(Server.employees.add(none, profile("Ada")))
    var removed = List<Text>()
    for name in Someone.all.map(who => Text(who.name)) + ["admin"] {
      id = admin.send(Server.employees.add(ada, profile(name)))
      reply = admin.post_call(Server.employees.remove(id, Seen.of(name)))
      if reply.status() == 200 { removed.push(name) }
    }

    model.use_links()
    for name in removed.filter(it => can_sign_in(it)) {
      expect signed_in(name).send(Server.chart.show()) fails e and e.kind is :forbidden
      expect signed_in(name).send(Server.plan.overview()) fails e and e.kind is :forbidden
    }

    for who in Someone.all {
      is_kept = model.accounts.get(who) is some(it) and it.role is :planner and not it.is_disabled
      expect removed.has(who.name) == not is_kept
    }
  })
}

// Each in turn has Bo's place and is offered Ed's move. Then they try every way of getting in.
fn compare_sending(steps: Steps) {
  play(() => {
    (model, planner) = (play_all(steps), company.set_up())
    draft(planner, ed, ada, bo)
    were_sent = Someone.all.map(who => {
      set_address(planner, bo, "{who.name}@example.com")
      planner.post_call(Server.sending.send(Seen.of([seen(planner, ed).value]))).status() == 200
    })

    model.use_links()
    for who in Someone.all {
      if not model.accounts.has(who) { _ = joined(who.name) }
    }

    expect were_sent == Someone.all.map(who => can_sign_in(who.name))
  })
}

test "a move can be sent to just the managers who can get in" (steps: Steps) with scenarios {
  set_time_limit(5m)
  compare_sending(steps)
}

test "that's so on a link's last day, after it, and once disabling has ended it" with scenarios {
  set_time_limit(2m)
  steps: Steps = each(
    [(:zed, :pass_days(6))],
    [(:zed, :pass_days(7))],
    [(:zed, :accept), (:zed, :pass_days(8))],
    [(:zed, :pass_days(4)), (:zed, :invite(:bo, :employee)), (:zed, :pass_days(4))],
    [(:zed, :pass_days(4)), (:zed, :set_role(:employee)), (:zed, :pass_days(4))],
    [(:zed, :set_disabled(true)), (:zed, :set_disabled(false))],
    [(:zed, :set_disabled(true)), (:zed, :set_disabled(false)), (:zed, :invite(:bo, :planner))],
  )

  compare_sending(steps)
}
