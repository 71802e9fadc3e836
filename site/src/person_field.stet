// A form's field for choosing someone on the chart. The combobox's own SelectField only holds text,
// and an id is a number.
import editing { Draft }
import widgets/combobox
import ../../src/chart { Card }
import ../../src/org { EmployeeId }
import ./explorer { search }

pub view PersonField(
  label: Str,
  id: HtmlName,
  cards: List<Card>,
  edit person: Draft<EmployeeId>,
  on.choose: Card,
) {
  live chosen = cards.first_where(card => card.id == @person.value())

  <div class="stack tight">
    <label for={id}>{label}</label>
    <combobox.Combobox
      id={id}
      placeholder="Type a name"
      mode={:auto_highlight}
      text={@chosen?.name else @person.text()}
      options={search(cards, if @chosen is none { @person.text() } else { "" })}
      form-part={edit @person}
      form-problem={if @chosen is none { "Choose someone from the list." }}
      on.input={editing.enter_invalid(edit @person, value)}
      on.pick={
        editing.enter(edit @person, "{value.id}", shown: value.name)
        on.choose(value)
      }
    >
      view row(card) {
        <span>"{card.name} "<small class="muted">{card.title}</small></span>
      }
    </combobox.Combobox>
  </div>
}
