// The planners' list of accounts. Anyone else is refused the query, and gets the error page.
import icons { Icon }
import extra/data_table { DataTable }
import widgets/dialog
import widgets/menus
import ../../src/people { Person }
import ../../src/roles { Role }
import ./layout { Field, Shell }

view PeopleScreen() at "/people" in Shell {
  live everyone = await Server.people.list()
  live columns = [
    data_table.column("name", "Name"),
    data_table.column("email", "Email"),
    data_table.column("role", "Role", filter: true),
    data_table.actions_column("Actions"),
  ]
  live table = data_table.table(@everyone, person => person.id, @columns, default_sort: "name")

  <title>"Accounts"</title>
  <main class="flow">
    <hgroup>
      <h1>"Accounts"</h1>
      <p>
        "Anyone can create an account, but an employee's only works while their address is on the chart. A planner sees everything, even if they aren't on the chart."
      </p>
    </hgroup>
    <DataTable table={@table} label="Accounts">
      view cell(person, field) {
        match field {
          "role" => <Standing person={person}/>
          "actions" => if person.may_change { <PersonMenu person={person}/> }
          else => "{@table.cell_text(person, field)}"
        }
      }
    </DataTable>
    <section><h2>"Invite someone"</h2><InviteForm/></section>
  </main>
}

view Standing(person: Person) {
  <span class="row">
    <span class="badge" class.primary={person.role is :planner}>{person.role.name}</span>
    if person.is_expired {
      <span class="badge danger">"invitation expired"</span>
    } else if person.is_invited {
      <span class="badge warning">"invited"</span>
    }
    if person.is_disabled { <span class="badge danger">"disabled"</span> }
  </span>
}

const planner_warning = "A planner sees every move, and can demote or disable any other planner."

view PersonMenu(person: Person) {
  fn promote() {
    if await dialog.confirm(
      "Make {person.email} a planner?",
      detail: planner_warning,
      accept: "Make planner",
    ) {
      await Server.people.set_role(person.id, :planner)
    }
  }

  <menus.Menu aria-label="Change {person.email}" class="ghost icon small">
    view label() { <Icon name={icons.ellipsis}/> }
    if person.role is :planner {
      <menus.MenuItem on.click={await Server.people.set_role(person.id, :employee)}>
        "Make employee"
      </menus.MenuItem>
    } else {
      <menus.MenuItem on.click={await promote()}>"Make planner…"</menus.MenuItem>
    }
    <menus.MenuItem on.click={await Server.people.set_disabled(person.id, not person.is_disabled)}>
      if person.is_disabled { "Enable" } else { "Disable" }
    </menus.MenuItem>
    if person.is_invited {
      <menus.MenuItem on.click={await Server.people.withdraw(person.id)}>
        "Withdraw invitation"
      </menus.MenuItem>
    }
  </menus.Menu>
}

view InviteForm() {
  <form
    on.submit={
      await Server.people.invite(form)
      form.reset()
    }
  >
    <div class="columns">
      <Field label="Their name" name="name" required autocomplete="off"/>
      <Field label="Their email" name="email" type="email" required autocomplete="off"/>
      <label>
        "Their role"
        <select name="role">
          for role in Role.all key role { <option value={role}>{role.name}</option> }
        </select>
      </label>
    </div>
    <div class="row">
      <button class="primary">"Invite"</button><p class="muted">{planner_warning}</p>
    </div>
  </form>
}
