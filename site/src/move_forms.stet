// The forms that draft a move and revise one. What's typed in them is secret, so it isn't kept on
// the device.
import calls { Edit }
import editing { Draft }
import widgets/dialog
import ../../share/news { News }
import ../../src/briefs { Brief }
import ../../src/chart { Card }
import ../../src/drafts { NewMove }
import ../../src/moves { Proposal }
import ../../src/org { EmployeeId }
import ./layout { Field }
import ./person_field { PersonField }

// `person` is who moves, if the planner came from their place on the chart.
pub view DraftMove(cards: List<Card>, person: Card?, on.close) {
  var draft = Draft<NewMove>.blank().preset((edit new) => {
    new.proposal.tells_team.set(true)
    if person is some(card) { choose_mover(edit new, card) }
  })

  <dialog.AlertDialog aria-label="New move" on.close={on.close()}>
    <form
      data-never-store=""
      edits={edit @draft}
      key={person?.id else 0}
      on.submit={
        await Server.drafts.add(form)
        on.close()
      }
    >
      <hgroup><h2>"New move"</h2><p>"Only planners see it until you send it."</p></hgroup>
      <PersonField
        label="Who moves"
        id="mover"
        cards={cards.filter(card => card.boss is not none)}
        person={edit @draft.id}
        on.choose={choose_mover(edit @draft, value)}
      />
      <ProposalFields cards={cards} mover={@draft.id.value()} proposal={edit @draft.proposal}/>
      <footer>
        <button class="primary">"Save draft"</button>
        <button type="button" on.click={on.close()}>"Cancel"</button>
      </footer>
    </form>
  </dialog.AlertDialog>
}

// People usually hear from the manager that they have today.
fn choose_mover(edit new: Draft<NewMove>, card: Card) {
  new.id.set(card.id)
  if card.boss is some(boss) { new.proposal.manager.set(boss) }
}

// For before a planner changes a move's news, or discards it. It's blank if nobody has heard.
pub fn heard_warning(heard: Int) -> Text {
  if heard == 0 { return "" }
  "{heard.with_noun("person has", "people have")} already heard of this move, and will need to be told that it has changed."
}

// `heard` is how many people are marked as told.
pub view ReviseMove(brief: Brief, heard: Int, cards: List<Card>, on.close) {
  var draft = Draft.of(brief.move.proposal)

  fn save(change: Edit<Proposal>) {
    (saved, warned_of) = (brief.move.proposal, heard)
    is_new_news = @draft.value() is some(typed)
      and News(typed.new_boss, typed.new_title) != News(saved.new_boss, saved.new_title)
    if is_new_news and warned_of > 0 {
      detail = "{heard_warning(warned_of)} Saving clears their marks, and excuses stay."
      if not await dialog.confirm(
        "Change {brief.name}'s move?",
        detail: detail,
        accept: "Change it",
        decline: "Go back",
        is_destructive: true,
      ) {
        return
      }
    }

    await Server.drafts.revise(
      brief.move.id,
      change,
      warned_of: if is_new_news { warned_of } else { 0 },
    )
    on.close()
  }

  <dialog.AlertDialog aria-label="{brief.name}'s move" on.close={on.close()}>
    <form data-never-store="" edits={edit @draft} key={brief.move.id} on.submit={await save(form)}>
      <h2>"{brief.name}'s move"</h2>
      <ProposalFields cards={cards} mover={brief.move.id} proposal={edit @draft}/>
      <footer>
        <button class="primary">"Save draft"</button>
        <button type="button" on.click={on.close()}>"Cancel"</button>
      </footer>
    </form>
  </dialog.AlertDialog>
}

view ProposalFields(cards: List<Card>, mover: EmployeeId?, edit proposal: Draft<Proposal>) {
  live others = cards.filter(card => card.id != mover)

  // The chosen manager may have lost their reports, but the field still needs their name.
  live chosen = [@proposal.new_boss.value(), @proposal.manager.value()]
  live managers = @others.filter(card => card.head_count > 1 or @chosen.has(card.id))

  <PersonField
    label="Will report to"
    id="new-boss"
    cards={@others}
    person={edit @proposal.new_boss}
  />
  <PersonField
    label="Manager who tells them"
    id="manager"
    cards={@managers}
    person={edit @proposal.manager}
  />
  <Field label="New title" placeholder="No change" value={edit @proposal.new_title}/>
  <div>
    <label>
      <input type="checkbox" checked={edit @proposal.tells_team}/> "Tell their team first"
    </label>
    <small class="muted">
      "It can't be confirmed until everyone below them is told or excused."
    </small>
  </div>
  <div>
    <label>"Talking points" <textarea value={edit @proposal.talking_points}></textarea></label>
    <small class="muted">"For that manager only. Don't mention anyone else's move."</small>
  </div>
}
