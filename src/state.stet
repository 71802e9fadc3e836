// What the server saves, and the rules that every change has to follow.
import server/members
import server/private_rows
import server/saved_state
import server/store
import ./moves { Moves }
import ./org { EmployeeId, Name, Org }
import ./roles { Role }
import ./rules
import ./teams { Place }
import ./tree

// `email` is the address that they sign in with, in lower case. `invited_by` is the account that
// sent their latest invitation, if that's known, and it stays after they accept. So does
// `invited_until`, which is when that invitation's link stops working.
pub data Account {
  name: Name,
  email: Text,
  invited_by: Text? = none,
  invited_until: Moment? = none,
}

pub fn Account.new(name: Name, email: Str) -> Account {
  Account { name, email: email.lower_ascii() }
}

// A confirmed move. It keeps the names as they were, so it still makes sense after someone leaves.
pub data Announcement {
  employee: EmployeeId,
  name: Text,
  from: Place,
  to: Place,
  new_title: Text,
  told_by: Text,
  at: Moment,
}

pub type State {
  pub accounts: store.Table<Text, Account> = store.Table(),  // by account id
  pub org: Org = Org(),
  pub moves: Moves = store.Table(),
  pub announcements: store.Table<Int, Announcement> = store.Table(),  // numbered from 1
  pub is_sample: Bool = false,
}

pub State is store.Tables

// An account belongs to the person on the chart who has its address.
pub fn State.employee_of(self, account_id: Str) -> EmployeeId? {
  @org.with_email((try @accounts.get(account_id)).email)
}

pub const database = saved_state.Database<State>.new()

// Users sign in with an email address that they've shown is theirs. Their session is in a cookie.
pub const store_options: saved_state.Options = saved_state.Options {
  members: members.Options {
    token_transport: :cookie,
    names: :confirmed_emails,
    // So that a planner who leaves can be removed by another.
    top_role: Role.planner.rank(),
  },
}

pub State is saved_state.Stored {
  keeps_members = true
  keeps_jobs = true
  staff_role = Role.planner.rank()  // The lowest rank for an export that takes `Staff`.

  // This runs after every change. If a rule is broken, nothing is saved.
  fn rules(before: State, after: State, edit tx: saved_state.Tx) {
    State { accounts, org, moves: _, announcements: _, is_sample } = after
    is_planner = roles.is_planner(tx.role)

    // An address decides whose conversations an account sees.
    addresses_are_true = accounts.all_changes(before.accounts, (id, _, account) => {
      account is none or account?.email == tx.members.get(id)?.name.lower_ascii()
    })

    tx.guard_rule("an account has the address that it signs in with", addresses_are_true)

    only_own_account = accounts.all_changes(before.accounts, (id, _, _) => id == tx.user_id)
    kept_accounts =
      tx.keeps_rule("only a planner changes someone else's account", only_own_account or is_planner)
    proved require kept_accounts

    (reader, caller) = (private_rows.read_as(moves.owner), before.employee_of(tx.user_id))
    kept_waiting = tx.keeps_rule(
      "a move reaches the chart only when its manager confirms it",
      rules.moves_wait_for_their_manager(before, after, reader, caller),
    )
    proved require kept_waiting

    kept_roles = tx.keeps_rule(
      "apart from a confirmation or a mark, only a planner changes the chart or the plan",
      is_planner
        or rules.only_confirms(before, after, reader, caller)
        or rules.only_marks(before, after, reader, caller),
    )
    proved require kept_roles

    kept_teams = tx.keeps_rule(
      "a move that tells its team first waits until each of them is told or excused",
      rules.teams_hear_first(before, after, reader),
    )
    proved require kept_teams

    kept_order = tx.keeps_rule(
      "nobody is marked as told before their leader",
      rules.leaders_hear_first(before, after, reader),
    )
    proved require kept_order

    kept_marks = tx.keeps_rule(
      "new news clears a move's marks, and otherwise only its manager changes them",
      rules.marks_follow_the_news(before, after, reader, caller),
    )
    proved require kept_marks

    kept_addresses = tx.keeps_rule(
      "a move doesn't stay sent once its manager's address has changed",
      rules.sent_moves_keep_their_address(before, after, reader),
    )
    proved require kept_addresses

    // The sample comes and goes whole, and no other change can pass for it.
    loads_sample = is_sample and before.org.employees.size() == 0
    removes_sample = before.is_sample and not is_sample and rules.is_blank(after)
    kept_sample = tx.keeps_rule(
      "the sample only goes in an empty chart, and leaves nothing behind",
      is_sample == before.is_sample or (is_planner and (loads_sample or removes_sample)),
    )
    proved require kept_sample

    // Otherwise the next company would pass for the sample, and could be wiped.
    empties_chart = before.org.employees.size() > 0 and org.employees.size() == 0
    kept_ending =
      tx.keeps_rule("the sample ends with its last person", not (is_sample and empties_chart))
    proved require kept_ending

    kept_chart = tx.keeps_rule(
      "apart from a confirmation or a new address, a change to the plan leaves the chart alone",
      loads_sample
        or removes_sample
        or rules.planning_leaves_the_chart_alone(before, after, reader, caller)
        or rules.only_corrects_addresses(before, after, reader),
    )
    proved require kept_chart

    kept_announcements = tx.keeps_rule(
      "an announcement comes with a confirmation, says what was confirmed, and never changes",
      removes_sample or rules.announcements_are_confirmed(before, after, reader, caller, tx.now),
    )
    proved require kept_announcements

    kept_confirmations = tx.keeps_rule(
      "every confirmation is announced",
      rules.confirmations_are_announced(before, after, reader, caller),
    )
    proved require kept_confirmations

    // No mutation needs the invariants' checks to keep the chart one tree, or to keep people from
    // being assigned their own moves.
    if not tx.skips_proof {
      proved require if tree.is_tree(before.org.employees) { tree.is_tree(org.employees) }
      proved require rules.stays_assigned_to_others(before.moves, after.moves)
    }
  }

  // These also run on all the rows when a new release starts.
  fn invariants(before: State, after: State, edit checks: saved_state.Checks) {
    checks.guard_rule("the chart is one tree", after.org.is_still_a_tree(before.org))

    reader = private_rows.read_as(moves.owner)
    checks.guard_rule(
      "nobody delivers their own move",
      rules.nobody_delivers_their_own(before, after, reader),
    )
    checks.guard_rule(
      "everyone in a move is on the chart",
      rules.moves_name_real_people(before, after, reader),
    )
  }
}
