// The planners' list of accounts. Anyone else is refused the query, and gets the error page.
import icons { Icon }
import extra/data_table { DataTable }
import widgets/dialog
import widgets/menus
import ../../src/account_admin { ListedAccount }
import ../../src/roles { Role }
import ./layout { Field, Shell }

view AccountAdminScreen() at "/people" in Shell {
  live accounts = await Server.account_admin.list()
  live columns = [
    data_table.column("name", "Name"),
    data_table.column("email", "Email"),
    data_table.column("role", "Role", filter: true),
    data_table.actions_column("Actions"),
  ]
  live table = data_table.table(@accounts, account => account.id, @columns, default_sort: "name")

  <title>"Accounts"</title>
  <main class="flow">
    <hgroup>
      <h1>"Accounts"</h1>
      <p>
        "Anyone can create an account, but an employee's only works while their address is on the chart. A planner sees everything, even if they aren't on the chart."
      </p>
    </hgroup>
    <DataTable table={@table} label="Accounts">
      view cell(account, field) {
        match field {
          "role" => <RoleAndStatus account={account}/>
          "actions" => if account.may_change { <AdminMenu account={account}/> }
          else => "{@table.cell_text(account, field)}"
        }
      }
    </DataTable>
    <section><h2>"Invite someone"</h2><InviteForm/></section>
  </main>
}

view RoleAndStatus(account: ListedAccount) {
  <span class="row">
    <span class="badge" class.primary={account.role is :planner}>{account.role.name}</span>
    if account.is_expired {
      <span class="badge danger">"invitation expired"</span>
    } else if account.is_invited {
      <span class="badge warning">"invited"</span>
    }
    if account.is_disabled { <span class="badge danger">"disabled"</span> }
  </span>
}

const planner_warning = "A planner sees every move, and can demote or disable any other planner."

view AdminMenu(account: ListedAccount) {
  fn promote() {
    if await dialog.confirm(
      "Make {account.email} a planner?",
      detail: planner_warning,
      accept: "Make planner",
    ) {
      await Server.account_admin.set_role(account.id, :planner)
    }
  }

  <menus.Menu aria-label="Change {account.email}" class="ghost icon small">
    view label() { <Icon name={icons.ellipsis}/> }
    if account.role is :planner {
      <menus.MenuItem on.click={await Server.account_admin.set_role(account.id, :employee)}>
        "Make employee"
      </menus.MenuItem>
    } else {
      <menus.MenuItem on.click={await promote()}>"Make planner…"</menus.MenuItem>
    }
    <menus.MenuItem
      on.click={await Server.account_admin.set_disabled(account.id, not account.is_disabled)}
    >
      if account.is_disabled { "Enable" } else { "Disable" }
    </menus.MenuItem>
    if account.is_invited {
      <menus.MenuItem on.click={await Server.account_admin.withdraw(account.id)}>
        "Withdraw invitation"
      </menus.MenuItem>
    }
  </menus.Menu>
}

view InviteForm() {
  <form
    on.submit={
      await Server.account_admin.invite(form)
      form.reset()
    }
  >
    <div class="columns">
      <Field label="Their name" name="name" required autocomplete="off"/>
      <Field label="Their email" name="email" type="email" required autocomplete="off"/>
      <label>
        "Their role"
        <select name="role">
          for role in Role.all key role { <option value={role}>{role.name}</option> }
        </select>
      </label>
    </div>
    <div class="row">
      <button class="primary">"Invite"</button><p class="muted">{planner_warning}</p>
    </div>
  </form>
}
