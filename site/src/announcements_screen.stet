// Every move that has been confirmed.
import icons { Icon }
import extra/data_table { DataTable }
import widgets/relative_time { RelativeTime }
import ../../src/announcements
import ../../src/teams { Place }
import ./layout { Shell }

view AnnouncementsScreen() at "/announced" in Shell {
  live changes = await Server.announcements.newest_first()
  live columns = [
    data_table.column("name", "Person", also_shows: ["new_title"]),
    data_table.column("from.boss", "From", also_shows: ["from.team"]),
    data_table.column("to.boss", "To", also_shows: ["to.team"]),
    data_table.column("told_by", "Told by"),
    data_table.column("at", "When", searchable: false),
  ]
  live table = data_table.table(@changes, change => "{change.number}", @columns)

  <title>"Announced moves"</title>
  <main class="flow">
    <header>
      <hgroup>
        <h1>"Announced moves"</h1>
        <p>"Each of these people has been told in person, so you're free to talk about it."</p>
      </hgroup>
    </header>
    if @changes.is_empty() {
      <div class="empty"><Icon name={icons.megaphone}/><h2>"Nothing has been announced"</h2></div>
    } else {
      <DataTable table={@table} label="Announced moves">
        view cell(change, field) {
          match field {
            "name" => <div class="two-lines">
              <a href="/?person={change.employee}">{change.name}</a>
              if not change.new_title.is_blank() {
                <small class="muted">"Now {change.new_title}"</small>
              }
            </div>
            "from.boss" => <PlaceCell place={change.from}/>
            "to.boss" => <PlaceCell place={change.to}/>
            "at" => <RelativeTime at={change.at} is_past={true}/>
            else => "{@table.cell_text(change, field)}"
          }
        }
      </DataTable>
    }
  </main>
}

view PlaceCell(place: Place) {
  <div class="two-lines"><span>{place.boss}</span><small class="muted">{place.team}</small></div>
}
