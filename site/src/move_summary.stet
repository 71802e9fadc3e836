// Who moves, and from where to where.
import avatar { Avatar }
import icons { Icon }
import ../../src/briefs { Brief }
import ../../src/teams { Place }

// The children go beside the name.
pub view MoveSummary(brief: Brief, children: view()) {
  live new_title = brief.move.proposal.new_title

  <div class="who">
    <Avatar name={brief.name}/>
    <div>
      <h3><a href="/?person={brief.move.id}">{brief.name}</a></h3>
      <small class="muted">{brief.title}</small>
    </div>
    children()
  </div>
  <div class="route">
    <Stop label="From" place={brief.from}/>
    <Icon name={icons.arrow_right}/>
    <Stop label="To" place={brief.to}/>
  </div>
  if not @new_title.is_blank() {
    <p class="fact"><Icon name={icons.id_card}/>"New title: {@new_title}"</p>
  }
  if brief.followers > 0 {
    <p class="fact">
      <Icon name={icons.users}/>"Leads {brief.followers.with_noun("person", "people")} today"
    </p>
  }
}

view Stop(label: Str, place: Place) {
  <div class="stop">
    <small class="muted">{label}</small><strong>{place.boss}</strong><small>{place.team}</small>
  </div>
}
