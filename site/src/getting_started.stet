// The ways to fill a chart: by hand, from a spreadsheet, or with the sample.
import icons { Icon }
import widgets/dialog
import widgets/toasts
import ../../src/employees
import ../../src/sample
import ./employee_forms { AddEmployee }

// Only a planner gets this far, since nobody else can be on an empty chart.
pub view EmptyChart() {
  var is_adding = false

  <div class="empty">
    <Icon name={icons.network}/>
    <h2>"Nobody is on the chart yet"</h2>
    <p>"Enter who reports to whom today, or import a spreadsheet. Then you can draft the moves."</p>
    <div class="row">
      <button class="primary" on.click={@is_adding = true}>"Add the person at the top"</button>
      <button on.click={await Server.sample.load()}>"Try a sample company"</button>
    </div>
  </div>
  if @is_adding { <AddEmployee boss={none} on.close={@is_adding = false}/> }
}

const example_rows = """
  Name,Title,Team,Manager,Email
  Amara Okafor,Chief Executive,,,amara@example.com
  Daniel Reyes,CTO,Engineering,Amara Okafor,daniel@example.com
  """

pub view ImportButton() {
  var is_open = false

  <button on.click={@is_open = true}><Icon name={icons.sheet}/>"Import people"</button>
  if @is_open {
    <dialog.AlertDialog
      aria-label="Import from a spreadsheet"
      class="broad"
      on.close={@is_open = false}
    >
      <form
        on.submit={
          count = await Server.employees.add_from_spreadsheet(form)
          toasts.show("Added {count.with_noun("person", "people")}.", kind: :success)
          @is_open = false
        }
      >
        <hgroup>
          <h2>"Import from a spreadsheet"</h2>
          <p>
            "Paste the cells or a CSV. The first line's headings can be Name, Manager, Title, Team and Email, in any order. Name and Manager are required. Manager is a name or an email address, and Team is the one that a person leads."
          </p>
        </hgroup>
        <label>
          "Rows"
          <textarea
            name="rows"
            class="rows"
            placeholder={example_rows}
            wrap="off"
            required
            autofocus
          ></textarea>
        </label>
        <small class="muted">
          "If any other column has something in it below the first line, nobody is added. One with only blank cells is ignored. A cell can't span lines."
        </small>
        <footer>
          <button class="primary">"Import"</button>
          <button type="button" on.click={@is_open = false}>"Cancel"</button>
        </footer>
      </form>
    </dialog.AlertDialog>
  }
}

pub view SampleNotice() {
  live is_loaded = Server.sample.is_loaded()

  fn remove() {
    detail = "This empties the chart, the plan and the announcements, including anything that you've added."
    if await dialog.confirm(
      "Remove the sample?",
      detail: detail,
      accept: "Remove everything",
      is_destructive: true,
    ) {
      await Server.sample.remove()
    }
  }

  if @is_loaded == true {
    <div class="alert">
      <div class="row">
        <p>
          "This is a sample company. To try a manager's side, create an account as walter@example.com."
        </p>
        <button class="small end" on.click={await remove()}>"Remove the sample"</button>
      </div>
    </div>
  }
}
