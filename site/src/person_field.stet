// A form's field for choosing someone on the chart. The combobox's own SelectField only holds text,
// and an id is a number.
import editing { Draft }
import widgets/combobox
import ../../src/chart { Card }
import ../../src/employees { Namesake }
import ../../src/org { EmployeeId }
import ./explorer { search }

pub view PersonField(
  label: Str,
  id: HtmlName,
  cards: List<Card>,
  edit person: Draft<EmployeeId>,
  on.choose: Card,
) {
  // Enter picks the first match of what's being typed. Otherwise it keeps whoever is there.
  var is_typing = false
  live chosen = cards.first_where(card => card.id == @person.value())

  // Nobody is offered until these have come, so that a namesake can't be chosen blind.
  live namesakes = Server.employees.namesakes()
  live query = if @chosen is none { @person.text() } else { "" }
  live options = if @namesakes is none { [] } else { search(cards, @query) }
  live about_chosen = @chosen.map(card => distinction(@namesakes, card)) else ""

  <div class="stack tight">
    <label for={id}>{label}</label>
    <combobox.Combobox
      id={id}
      placeholder="Type a name"
      mode={if @is_typing { :auto_highlight } else { :suggest }}
      text={@chosen?.name else @person.text()}
      options={@options}
      aria-describedby={if not @about_chosen.is_empty() { "{id}-namesake" }}
      form-part={edit @person}
      form-problem={if @chosen is none { "Choose someone from the list." }}
      on.focus={@is_typing = false}
      on.input={
        @is_typing = true
        editing.enter_invalid(edit @person, value)
      }
      on.pick={
        @is_typing = false
        editing.enter(edit @person, "{value.id}", shown: value.name)
        on.choose(value)
      }
    >
      view row(card) {
        about = distinction(@namesakes, card)
        <div>
          "{card.name} "<small class="muted">{card.title}</small>
          if not about.is_empty() { <div><small>{about}</small></div> }
        </div>
      }
    </combobox.Combobox>
    if @chosen is some(card) and not @about_chosen.is_empty() {
      <small id="{id}-namesake">
        if not card.title.is_blank() { "{card.title} · " } {@about_chosen}
      </small>
    }
  </div>
}

// This is blank unless someone else on the chart has their name.
fn distinction(namesakes: List<Namesake>?, card: Card) -> Text {
  namesake = namesakes?.first_where(it => it.id == card.id) else return ""
  [namesake.boss.map(name => "Reports to {name}"), namesake.email.map(address => "{address}")]
    .filter_map(part => copy part)
    .join(" · ")
}
