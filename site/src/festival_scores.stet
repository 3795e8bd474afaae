// A festival's table, with everyone's points parade by parade.
import fields
import extra/data_table { Column }
import ../../src/festival_table { Line }
import ../../src/festival_view { FestivalView }
import ./town_facts { has_withdrawn }

pub data FestivalRow { id: Text, name: Text, total: Int, wins: Int }

pub FestivalRow is fields.Fields

pub view FestivalTable(festival: FestivalView, label: Str = "The festival's table") {
  live scored = festival.lines.map(line => line.tally.points.size).max() else 0
  live columns = columns_for(@scored)
  live rows = festival.lines.map(line => FestivalRow(line))
  live table = data_table.table(@rows, row => row.id, @columns)

  <data_table.Table table={@table} label={label} cards={false} class="festival-table pin-first">
    view cell(row, field) {
      line = festival.lines.first_where(it => it.tally.player.id == row.id) else return
      if field == "name" {
        <Entrant line={line}/>
      } else if field.to_int() is some(at) {
        if line.tally.points.get(at) is some(points) { "{points}" } else { "–" }
      } else {
        "{@table.cell_text(row, field)}"
      }
    }
  </data_table.Table>
  if @scored > 4 {
    <small class="muted narrow-only">"Scroll sideways for all {@scored} parades."</small>
  }
}

fn FestivalRow.new(line: Line) -> FestivalRow {
  tally = line.tally
  FestivalRow { id: tally.player.id, name: tally.player.name, total: tally.total, wins: tally.wins }
}

// The totals come first, so that a phone shows them without scrolling. A parade's column is named
// by its position in a player's points. Nothing sorts, since the order is the ranking.
fn columns_for(parades: Size) -> List<Column> {
  totals: List<Column> = [
    data_table.column("name", "Player", sortable: false),
    data_table.column("total", "Points", sortable: false, numeric: true),
    data_table.column("wins", "Wins", sortable: false, numeric: true),
  ]

  totals + List.filled_by(parades, at => {
    data_table.column("{at}", "#{at + 1}", sortable: false, numeric: true, has_data: false)
  })
}

view Entrant(line: Line) {
  <span class="entrant">
    <span class="place">
      if line.place is some(place) { "{place}" }
    </span>
    <span class="entrant-name">{line.tally.player.name}</span>
    if has_withdrawn(line) { <span class="badge">"Withdrew"</span> }
  </span>
}
