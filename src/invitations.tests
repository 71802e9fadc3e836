// Plays generated changes to accounts on the server and on a plain model of NOTES.md, and compares
// who is listed, and whose links let them in.
import server/scenarios { anonymous }
import ./account { signed_in }
import ./main { play }
import ./people { id_of, invite_for_code, invited }
import ./reset
import ./roles { Role }

type Someone = ann | bo | yan | zed

// The first planner takes each step that doesn't say who does.
type Step =
  | invite(sender: Someone, role: Role)
  | accept
  | withdraw
  | set_role(Role)
  | set_disabled(Bool)

type Steps = List<(Someone, Step)> where it.size <= 12

// Only someone who hasn't accepted has a `sender`. `link` is the one that should work.
data Standing { role: Role, is_disabled: Bool = false, sender: Someone? = none, link: Text? = none }

// `links` has every one that was mailed.
data Model { accounts: Map<Someone, Standing> = Map(), links: List<Text> = [] }

fn Model.is_planner(self, who: Someone) -> Bool {
  @accounts.get(who) is some(it)
    and it.role is :planner
    and not it.is_disabled
    and it.sender is none
}

// Skips a step that the server should refuse, which people.tests tries.
fn Model.play(edit self, who: Someone, step: Step) {
  (admin, standing) = (signed_in("admin"), copy @accounts.get(who))
  match step {
    :invite(sender, role) => {
      if not @is_planner(sender) { return }
      if standing is some(it) and (it.sender is none or it.is_disabled) { return }
      link = invite_for_code(signed_in(sender.name), who.name, role)
      @accounts[who] = Standing { role, sender, link }
      @links.push(link)
    }
    :accept => {
      anonymous().send(Server.reset.set_password(standing?.link else return, "a-password"))
      @accounts[who] = Standing { role: standing?.role else return }
    }
    :withdraw => {
      if standing?.sender is none { return }
      admin.send(Server.people.withdraw(id_of(admin, who.name)))
      _ = @accounts.swap_remove(who)
    }
    :set_role(role) => {
      @accounts[who] = Standing { ..(standing else return), role }
      admin.send(Server.people.set_role(id_of(admin, who.name), role))
    }
    :set_disabled(is_disabled) => {
      was = standing else return
      @accounts[who] = Standing {
        ..was,
        is_disabled,
        link: if is_disabled { none } else { was.link },
      }

      admin.send(Server.people.set_disabled(id_of(admin, who.name), is_disabled))
    }
  }

  // An invitation lasts only while its sender is a planner.
  planners = Someone.all.filter(person => @is_planner(person))
  @accounts.retain((_, it) => it.sender is none or planners.any(person => it.sender == person))
}

fn Model.compare_list(self) {
  listed = signed_in("admin")
    .send(Server.people.list())[1..]
    .map(it => (it.name, it.role, it.is_disabled, it.is_invited))
  expected =
    @accounts.map((who, it) => (Text(who.name), it.role, it.is_disabled, it.sender is not none))
  expect listed.sorted_by(it => it.0) == expected.sorted_by(it => it.0)
}

const opening: List<(Someone, Step)> = [
  (:zed, :invite(:ann, :planner)), (:yan, :invite(:bo, :employee)),
]

test "a link lets someone in only if its sender has been a planner ever since" (steps: Steps)
    with scenarios {
  set_time_limit(5m)
  play(() => {
    var model = Model {}
    for who in [Someone.ann, Someone.bo] {
      _ = invited(who.name, :planner)
      model.accounts[who] = Standing { role: :planner }
    }

    for (who, step) in opening + steps {
      model.play(who, step)
      model.compare_list()
    }

    for link in model.links {
      reply = anonymous().post_call(Server.reset.set_password(link, "a-password"))
      expect (reply.status() == 200) == model.accounts.any((_, it) => it.link == link)
    }
  })
}
