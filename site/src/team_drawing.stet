// One person, with the line of managers above them and two levels of the team below.
import avatar { Avatar }
import icons { Icon }
import ../../src/chart { Card }
import ../../src/org { EmployeeId }

// What a screen points out. `growth` is how far each head count is from today's.
pub data Highlights {
  me: EmployeeId? = none,
  moved: Set<EmployeeId> = Set(),
  growth: Map<EmployeeId, Int> = Map(),
}

pub view TeamDrawing(cards: List<Card>, leader: Card, highlights: Highlights, children: view()) {
  live reports = reports_of(cards, leader)

  <section class="drawing" aria-label="{leader.name}'s team">
    <ol class="line-above" aria-label="Managers above">
      for boss in line_above(cards, leader) {
        <li>
          <a href="?person={boss.id}">
            <span class="name">{boss.name}</span><HeadCount card={boss} highlights={highlights}/>
          </a>
        </li>
      }
    </ol>
    <div class="leader">
      <Summary card={leader} highlights={highlights}/>
      children()
    </div>
    if not @reports.is_empty() {
      <p class="stem">{@reports.size.with_noun("direct report", "direct reports")}</p>
      <ul class="reports" style.max-width="{@reports.size * 17}rem">
        for report in @reports {
          <Report card={report} team={reports_of(cards, report)} highlights={highlights}/>
        }
      </ul>
    }
  </section>
}

// Managers come first, so that the tall cards are together.
fn reports_of(cards: [Card], leader: Card) -> List<Card> {
  cards.filter(card => card.boss == leader.id).sorted_by(card => card.head_count == 1)
}

fn line_above(cards: [Card], person: Card) -> List<Card> {
  var line = List<Card>(), next = person.boss
  while cards.first_where(card => card.id == next) is some(boss) {
    line.push(boss)
    next = boss.boss
  }

  line.reversed()
}

const most_listed = 7

view Report(card: Card, team: List<Card>, highlights: Highlights) {
  <li class="report">
    <a href="?person={card.id}"><Summary card={card} highlights={highlights}/></a>
    if not team.is_empty() {
      <ul class="members">
        for member in team[..min(team.size, most_listed)] {
          <li>
            <a href="?person={member.id}">
              <span class="named">
                <span class="name">{member.name}</span>
                <Badges card={member} highlights={highlights}/>
              </span>
              <HeadCount card={member} highlights={highlights}/>
            </a>
          </li>
        }
        if team.size > most_listed {
          <li><a href="?person={card.id}">"and {team.size - most_listed} more"</a></li>
        }
      </ul>
    }
  </li>
}

view Summary(card: Card, highlights: Highlights) {
  if card.head_count > 1 or not card.team.is_blank() {
    <div class="team">
      <span>
        {if card.team.is_blank() { "Team" } else { card.team }}
      </span>
      <HeadCount card={card} highlights={highlights}/>
    </div>
  }
  <div class="who">
    <Avatar name={card.name}/>
    <div>
      <div class="named">
        <strong class="name">{card.name}</strong><Badges card={card} highlights={highlights}/>
      </div>
      <small class="muted">{card.title}</small>
    </div>
  </div>
}

view Badges(card: Card, highlights: Highlights) {
  if highlights.me == card.id { <span class="badge primary">"You"</span> }
  if highlights.moved.has(card.id) { <span class="badge success">"Moved"</span> }
}

view HeadCount(card: Card, highlights: Highlights) {
  growth = highlights.growth.get(card.id) else 0

  if card.head_count > 1 or growth != 0 {
    <span class="head-count" data-tip="Head count, including {card.name}">
      <Icon name={icons.users}/>
      {card.head_count.with_commas()}
      if growth > 0 { <b class="success">" +{growth}"</b> }
      if growth < 0 { <b class="danger">" −{-growth}"</b> }
    </span>
  }
}
