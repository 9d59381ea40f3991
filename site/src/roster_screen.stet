// Every shelf in the studio, for staff.
import time
import extra/data_table { FilterOption }
import ../../share/days { Day, day_of, day_text }
import ../../src/roster { Standing }
import ./layout { Shell }

table title(standing: Standing) -> Str {
  :ready     => "Ready to release"
  :finishing => "Finishing up"
  :leaving   => "Leaving"
  :member    => "Member"
  :released  => "Released"
}

table tone(standing: Standing) -> Literal {
  :ready     => "success"
  :finishing => "primary"
  :leaving   => "warning"
  else       => "neutral"
}

view RosterScreen() at "/shelves" in Shell {
  live rows = await Server.roster.list()
  live today = await Server.roster.today()
  live standings = Standing.all.map(it => FilterOption { value: it.name, label: title(it) })
  live columns = [
    data_table.column("name", "Member"),
    data_table.column("label", "Shelf"),
    data_table.column("standing", "Status", filter: true, options: @standings),
    data_table.column("pieces", "Pieces", numeric: true),
    data_table.column("for_kiln", "For the kiln", numeric: true),
    data_table.column("last_day", "Last day"),
    data_table.column("clear_on", "Clear from"),
  ]
  live table = data_table.table(@rows, row => row.owner_id, @columns, default_sort: "standing")

  <title>"Shelves"</title>
  <header>
    <hgroup>
      <h1>"Shelves"</h1>
      <p>"Open one to see its pieces, or to act for its owner."</p>
    </hgroup>
    <a class="button" href="/shelf">"My own shelf"</a>
  </header>
  <data_table.Toolbar table={@table}/>
  <data_table.Table table={@table} label="Shelves" empty="Shelves appear here as members join.">
    view cell(row, field) {
      match field {
        "name" => <a class="row-link" href="/shelves/{row.owner_id}">{row.name}</a>
        "standing" => <span class="badge {tone(row.standing)}">{title(row.standing)}</span>
        "last_day" => "{date_cell(row.last_day, @today)}"
        "clear_on"
          if row.clear_on is none and row.standing is :finishing | :leaving => "Needs a firing"
        "clear_on" => "{date_cell(row.clear_on, @today)}"
        else => "{@table.cell_text(row, field)}"
      }
    }
  </data_table.Table>
  <data_table.Footer table={@table}/>
}

fn date_cell(date: time.Date?, today: Day) -> Text {
  date.map(it => day_text(day_of(it), today)) else ""
}
