// A planner's buttons and forms for the person who is chosen on the chart.
import calls
import editing { Draft }
import icons { Icon }
import widgets/dialog
import ../../src/chart { Card }
import ../../src/employees { Details }
import ../../src/org { Profile }
import ./layout { Field }
import ./person_field { PersonField }

pub view EmployeeActions(card: Card, cards: List<Card>) {
  var is_adding = false
  var is_editing = false
  live decision = calls.deciding_on(card.name)

  fn remove() {
    detail = "Everyone will see that they've gone, and they'll no longer be able to see the chart."
    if await dialog.confirm(
      "Remove {card.name}?",
      detail: detail,
      accept: "Remove",
      is_destructive: true,
    ) {
      await Server.employees.remove(card.id, @decision.seen)
    }
  }

  <div class="row tight">
    if card.boss is not none {
      <a class="button small" href="/plan?draft_for={card.id}">
        <Icon name={icons.arrow_right_left}/>"Draft a move"
      </a>
    }
    <button class="small" on.click={@is_adding = true}>
      <Icon name={icons.user_plus}/>"Add a report"
    </button>
    <button
      class="small ghost icon end"
      aria-label="Edit {card.name}"
      data-tip="Edit"
      on.click={@is_editing = true}
    >
      <Icon name={icons.pencil}/>
    </button>
    if card.head_count == 1 {
      <button
        class="small ghost icon"
        aria-label="Remove {card.name}"
        data-tip="Remove"
        on.click={await remove()}
      >
        <Icon name={icons.trash}/>
      </button>
    }
  </div>
  if @is_adding { <AddEmployee boss={card} on.close={@is_adding = false}/> }
  if @is_editing {
    <EditEmployee card={card} cards={cards} on.close={@is_editing = false}/>
  }
}

pub view AddEmployee(boss: Card?, on.close) {
  var draft = Draft<Profile>.blank()

  <dialog.AlertDialog aria-label="Add someone" on.close={on.close()}>
    <form
      edits={edit @draft}
      key={boss?.id else 0}
      on.submit={
        _ = await Server.employees.add(boss?.id, form)
        on.close()
      }
    >
      <h2>
        if boss is some(card) { "Add someone under {card.name}" } else { "Who is at the top?" }
      </h2>
      <ProfileFields profile={edit @draft}/>
      <footer>
        <button class="primary">"Add to the chart"</button>
        <button type="button" on.click={on.close()}>"Cancel"</button>
      </footer>
    </form>
  </dialog.AlertDialog>
}

// Only planners get email addresses, so the details are a query of their own.
view EditEmployee(card: Card, cards: List<Card>, on.close) {
  live details = Server.employees.details(card.id)
  live sent_count = Server.employees.sent_count(card.id)

  if @details is some(details) and @sent_count is some(sent_count) {
    <dialog.AlertDialog aria-label="Correct the chart" on.close={on.close()}>
      <DetailsForm
        card={card}
        details={details}
        sent_count={sent_count}
        cards={cards}
        on.close={on.close()}
      />
    </dialog.AlertDialog>
  }
}

view DetailsForm(card: Card, details: Details, sent_count: Int, cards: List<Card>, on.close) {
  var draft = Draft.of(details)

  <form
    edits={edit @draft}
    key={card.id}
    on.submit={
      await Server.employees.correct(card.id, form)
      on.close()
    }
  >
    <hgroup>
      <h2>"Correct the chart"</h2>
      <p>"Everyone sees this at once. If {card.name} should hear first, draft a move instead."</p>
    </hgroup>
    <ProfileFields profile={edit @draft.profile}/>
    if sent_count > 0 {
      <p class="fact warning">
        <Icon name={icons.triangle_alert}/>
        "A new address would take back {sent_count.with_noun("move", "moves")} sent to {card.name}. So would removing it."
      </p>
    }
    if details.boss is not none {
      <PersonField
        label="Reports to"
        id="reports-to"
        cards={cards.filter(other => other.id != card.id)}
        person={edit @draft.boss.id}
      />
    }
    <footer>
      <button class="primary">"Save"</button>
      <button type="button" on.click={on.close()}>"Cancel"</button>
    </footer>
  </form>
}

view ProfileFields(edit profile: Draft<Profile>) {
  <Field label="Name" value={edit @profile.name} required autofocus autocomplete="off"/>
  <Field label="Job title" value={edit @profile.title}/>
  <Field
    label="Team that they lead"
    hint="Leave this blank if they don't lead one."
    value={edit @profile.team}
  />
  <Field
    label="Work email"
    hint="They sign in with this address."
    type="email"
    value={edit @profile.email}
    autocomplete="off"
  />
}
