// What the server saves, and the rules that every change has to follow.
import server/members
import server/private_rows
import server/saved_state
import server/store
import ./moves { Moves, Proposal }
import ./org { EmployeeId, Name, Org }
import ./roles { Role }
import ./tree

// `email` is the address that they sign in with, in lower case.
pub data Account { name: Name, email: Text }

pub fn Account.new(name: Name, email: Str) -> Account {
  Account { name, email: email.lower_ascii() }
}

pub type State {
  pub accounts: store.Table<Text, Account> = store.Table(),  // by account id
  pub org: Org = Org(),
  pub moves: Moves = store.Table(),
}

pub State is store.Tables

// An account belongs to the person on the chart who has its address.
pub fn State.employee_of(self, account_id: Str) -> EmployeeId? {
  @org.with_email((try @accounts.get(account_id)).email)
}

pub const database = saved_state.Database<State>.new()

// Users sign in with an email address that they've shown is theirs. Their session is in a cookie.
pub const store_options: saved_state.Options = saved_state.Options {
  members: members.Options {
    token_transport: :cookie,
    names: :confirmed_emails,
    // So that a planner who leaves can be removed by another.
    top_role: Role.planner.rank(),
  },
}

pub State is saved_state.Stored {
  keeps_members = true
  keeps_jobs = true
  staff_role = Role.planner.rank()  // The lowest rank for an export that takes `Staff`.

  // This runs after every change. If a rule is broken, nothing is saved.
  fn rules(before: State, after: State, edit tx: saved_state.Tx) {
    State { accounts, org, moves: plan } = after
    is_planner = roles.is_planner(tx.role)

    // An address decides whose conversations an account sees.
    addresses_are_true = accounts.all_changes(before.accounts, (id, _, account) => {
      account is none or account?.email == tx.members.get(id)?.name.lower_ascii()
    })

    tx.guard_rule("an account has the address that it signs in with", addresses_are_true)

    only_own_account = accounts.all_changes(before.accounts, (id, _, _) => id == tx.user_id)
    tx.guard_rule("only a planner changes someone else's account", only_own_account or is_planner)

    chart_is_same = org.employees.all_changes(before.org.employees, (_, _, _) => false)
    tx.guard_rule("only a planner changes the chart", chart_is_same or is_planner)

    plan_is_same = plan.all_changes(before.moves, (_, _, _) => false)
    kept_plan = tx.keeps_rule("only a planner changes the plan", plan_is_same or is_planner)
    proved require kept_plan

    // No mutation needs the invariants' check to keep the chart one tree.
    if not tx.skips_proof {
      proved require if tree.is_tree(before.org.employees) { tree.is_tree(org.employees) }
    }
  }

  // These also run on all the rows when a new release starts.
  fn invariants(before: State, after: State, edit checks: saved_state.Checks) {
    checks.guard_rule("the chart is one tree", after.org.is_still_a_tree(before.org))

    (employees, reader) = (after.org.employees, private_rows.read_as(moves.owner))
    moves_are_deliverable = after.moves.all_changes(before.moves, (id, _, stored) => {
      row = stored else return true
      Proposal { new_boss, manager, .. } = (row.read(reader) else return false).proposal
      manager != id and employees.has(id) and employees.has(new_boss) and employees.has(manager)
    })

    checks.guard_rule(
      "a move names real people, and nobody delivers their own",
      moves_are_deliverable,
    )

    nobody_is_missing = employees.all_changes(before.org.employees, (id, _, employee) => {
      employee is not none or not moves.involve(after.moves, id)
    })

    checks.guard_rule("nobody in a move is removed", nobody_is_missing)
  }
}
