// What the server saves, and the rules that every change has to follow.
import email { Email }
import server/members
import server/saved_state
import server/store
import ./roles { Role }

// A form shows the message that follows each `where`.
pub type Name = Text
  where not it.is_blank() and it.char_count() <= 100, "Enter a name of up to 100 characters."

pub type Label = Text where it.char_count() <= 100, "Keep this to 100 characters."

// `email` is the address that they sign in with, in lower case.
pub data Account { name: Name, email: Text }

pub fn Account.new(name: Name, email: Str) -> Account {
  Account { name, email: email.lower_ascii() }
}

pub type EmployeeId = Int

// `team` names the team that they lead, if it has a name. Whoever signs in with `email` is them.
pub data Profile { name: Name, title: Label = "", team: Label = "", email: Email? = none }

// Only the person at the top has no boss.
pub data Employee { profile: Profile, boss: EmployeeId? }

pub type State {
  pub accounts: store.Table<Text, Account> = store.Table(),  // by account id
  pub employees: store.Table<EmployeeId, Employee> = store.Table(),
}

pub State is store.Tables

pub const database = saved_state.Database<State>.new()

// Users sign in with an email address that they've shown is theirs. Their session is in a cookie.
pub const store_options: saved_state.Options = saved_state.Options {
  members: members.Options {
    token_transport: :cookie,
    names: :confirmed_emails,
    // So that a planner who leaves can be removed by another.
    top_role: Role.planner.rank(),
  },
}

pub State is saved_state.Stored {
  keeps_members = true
  keeps_jobs = true
  staff_role = Role.planner.rank()  // The lowest rank for an export that takes `Staff`.

  // This runs after every change. If a rule is broken, nothing is saved.
  fn rules(before: State, after: State, edit tx: saved_state.Tx) {
    State { accounts, employees } = after
    is_planner = roles.is_planner(tx.role)

    // An address decides whose conversations an account sees.
    addresses_are_true = accounts.all_changes(before.accounts, (id, _, account) => {
      account is none or account?.email == tx.members.get(id)?.name.lower_ascii()
    })

    tx.guard_rule("an account has the address that it signs in with", addresses_are_true)

    only_own_account = accounts.all_changes(before.accounts, (id, _, _) => id == tx.user_id)
    tx.guard_rule("only a planner changes someone else's account", only_own_account or is_planner)

    chart_is_same = employees.all_changes(before.employees, (_, _, _) => false)
    tx.guard_rule("only a planner changes the chart", chart_is_same or is_planner)
  }
}
