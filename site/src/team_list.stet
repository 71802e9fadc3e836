// A move's team and who has heard, for its manager's card and the planner's.
import icons { Icon }
import extra/data_table { Group }
import ../../src/briefing { Member, Standing }
import ../../src/other_news { Note }

pub fn progress_words(told: Int, size: Int, excused: Int) -> Text {
  words = "{told.with_commas()} of {size.with_commas()} told"
  if excused == 0 { words } else { "{words}, {excused.with_commas()} excused" }
}

table badge_of(standing: Standing) -> (Str, Literal) {
  :left    => ("To tell", "warning")
  :told    => ("Told", "success")
  :excused => ("Excused", "")
}

pub view StandingBadge(standing: Standing) {
  (label, tone) = badge_of(standing)

  <span class="badge standing {tone}">{label}</span>
}

fn note_words(note: Note) -> Text {
  match note {
    :own_move(new_boss) => "Own move: to {new_boss}"
    :goes_with(leader) => "Goes with {leader}"
  }
}

// A list that's longer than this gets a search and a filter.
const short_list = 8

// `about` goes under a person's name, and `buttons` beside it.
pub view TeamList(mover: Str, team: List<Member>, about: view(Member), buttons: view(Member)) {
  var only_left = false
  live shown = team.filter(member => member.standing is :left or not @only_left)
  live noted = team.count(member => member.note is not none)
  live columns = [
    data_table.column("name", "Name", sortable: false, also_shows: ["title"]),
    data_table.column("boss", "Reports to", hidden: true, searchable: false),
  ]
  live table = data_table.table(@shown, member => "{member.id}", @columns, is_paged: false)

  // The groups go by id, since two bosses may have one name.
  live grouping = data_table.grouping(@table, "boss")
  live headings = Map.of(team, member => ("{member.boss}", "Reports to {member.boss_name}"))

  <WhoIsLeft left={team.filter(member => member.standing is :left)}/>
  if @noted > 0 {
    <p class="fact other-news">
      <Icon name={icons.split}/>
      "{@noted.with_noun("person here has", "people here have")} other news"
    </p>
  }
  if team.size > short_list or @only_left or @table.shown_query.search != "" {
    <div class="row tight">
      <data_table.Search table={@table} label="Find in {mover}'s team" data-never-store=""/>
      <label>
        <input type="checkbox" checked={edit @only_left} data-never-store=""/> "Only who's left"
      </label>
    </div>
  }
  <data_table.Table
    table={@table}
    label="{mover}'s team"
    empty="Nobody is left."
    cards={false}
    class="team-list"
  >
    view body() {
      for index, line in @grouping.lines key @grouping.key_of(line) row_height 44 {
        match line {
          :heading(at) => {
            group = @grouping.groups.get(at) else continue
            label = @headings.get(group.name) else continue
            <data_table.GroupRow
              table={@table}
              index={index}
              group={Group { ..group, label }}
              on.fold={@grouping.set_folded(group, value)}
            />
          }
          :row(position) => {
            row = @table.row_at(position) else continue
            <data_table.TableRow table={@table} index={index} row={row}>
              view cell(member, _field) {
                <div class="member">
                  <div class="person">
                    <span class="name">{member.name}</span>
                    <StandingBadge standing={member.standing}/>
                    if not member.title.is_blank() { <small class="muted">{member.title}</small> }
                    about(member)
                    if member.note is some(note) { <small class="note">{note_words(note)}</small> }
                  </div>
                  <div class="buttons">buttons(member)</div>
                </div>
              }
            </data_table.TableRow>
          }
        }
      }
    }
  </data_table.Table>
}

const most_named = 5

// Names the first few, and says how many more there are.
pub fn some_names(people: [Member]) -> Text {
  named = people[..min(people.size, most_named)].map(member => member.name).join(", ")
  if people.size <= most_named { return named }
  "{named} and {(people.size - most_named).with_commas()} more"
}

view WhoIsLeft(left: List<Member>) {
  if left.is_empty() {
    <p class="fact success who-is-left">
      <Icon name={icons.check}/>"Nobody on the team is left to tell"
    </p>
  } else {
    <p class="fact warning who-is-left">
      <Icon name={icons.ear}/>"Left to tell: {some_names(left)}"
    </p>
  }
}
