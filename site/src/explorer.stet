// A chart to browse: an outline of the whole company, beside a drawing of one person's team.
import text_search
import extra/tree_view
import extra/viewers/trees
import widgets/combobox
import ../../src/chart { Card }
import ../../src/org { EmployeeId }
import ./team_drawing { Highlights, TeamDrawing }

// If `person` isn't on the chart, this shows the top. `actions` go under the chosen person's name.
pub view Explorer(
  cards: List<Card>,
  person: EmployeeId?,
  highlights: Highlights,
  actions: view(Card),
  on.select: EmployeeId,
) {
  live in_order = cards.sorted_by(card => text_search.fold(card.name))
  live chosen = cards.min_by(card => (card.id != person, card.boss is not none))
  live outline = trees.from_records(@in_order, outline_item, card => card.boss.map(id => "{id}"))
  live tree = tree_view.tree(
    @outline,
    selected: "{@chosen?.id else 0}",
    selects_branches: true,
    on.select: if value.to_int() is some(id) { on.select(id) },
  )

  <div class="explorer">
    <aside>
      <PersonSearch cards={@in_order} on.select={on.select(value)}/>
      <div class="outline-heading"><span>"Everyone"</span><span>"Head count"</span></div>
      <tree_view.Rows tree={@tree} label="Everyone" class="outline"/>
    </aside>
    if @chosen is some(leader) {
      <TeamDrawing cards={@in_order} leader={leader} highlights={highlights}>
        actions(leader)
      </TeamDrawing>
    }
  </div>
}

fn outline_item(card: Card) -> trees.Item {
  trees.Item {
    id: "{card.id}",
    label: card.name,
    detail: if card.head_count > 1 { card.head_count.with_commas() } else { "" },
    starts_open: card.boss is none,
  }
}

const most_matches = 30

// Enter picks the first match, so anyone whose whole name was typed comes first.
pub fn search(cards: [Card], typed: Str) -> List<Card> {
  wanted = text_search.fold(typed.trim())
  var found =
    cards.filter(card => text_search.contains("{card.name} · {card.title} {card.team}", wanted))
  found.sort_by(card => text_search.fold(card.name.trim()) != wanted)
  found.truncate(most_matches)
  found
}

view PersonSearch(cards: List<Card>, on.select: EmployeeId) {
  var typed = ""

  <combobox.Combobox
    aria-label="Find someone"
    placeholder="Find a person, title or team"
    mode={if @typed.is_empty() { :suggest } else { :auto_highlight }}
    text={@typed}
    options={search(cards, @typed)}
    on.input={@typed = value}
    on.pick={
      @typed = ""
      on.select(value.id)
    }
  >
    view row(card) {
      <span>"{card.name} "<small class="muted">{card.title}</small></span>
    }
  </combobox.Combobox>
}
