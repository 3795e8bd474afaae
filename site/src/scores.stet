// A town's standings, and the parades that led to them.
import fields
import extra/data_table
import ../../src/festival_view { FestivalView }
import ../../src/parade_view { ParadeView }
import ../../src/standings { Standing }
import ../../src/town_view { TownView }
import ./festival_banner { crowning, how_decided }
import ./festival_scores { FestivalTable }
import ./finale { verdict }
import ./thumbnail { Thumbnail }
import ./town_facts { latest_parade_of }

pub view Scores(town: TownView) {
  live ended = town.parades.filter(parade => parade.route.has_ended())

  if @ended.is_empty() {
    <p class="empty">"Scores will be here once a parade has reached the eastern edge."</p>
  } else {
    <div class="stack">
      <StandingsTable standings={town.standings}/>
      if not town.festivals.is_empty() { <h2>"Festivals"</h2> }
      for i, festival in town.festivals key festival.first_parade {
        <ListedFestival festival={festival} title="Festival {i + 1}"/>
      }
      <h2>"Parades so far"</h2>
      <ul class="tiles">
        for parade in @ended { <PastParade code={town.code} parade={parade}/> }
      </ul>
    </div>
  }
}

pub data StandingRow { id: Text, name: Text, parades: Int, wins: Int, points: Int, titles: Int }

pub StandingRow is fields.Fields

fn StandingRow.new(standing: Standing) -> StandingRow {
  Standing { player, parades, wins, points, titles } = standing
  StandingRow { id: player.id, name: player.name, parades, wins, points, titles }
}

view StandingsTable(standings: List<Standing>) {
  live columns = [
    data_table.column("name", "Player"),
    data_table.column("parades", "Parades", numeric: true),
    data_table.column("wins", "Wins", numeric: true),
    data_table.column("points", "Points", numeric: true),
    data_table.column("titles", "Titles", numeric: true),
  ]
  live rows = standings.map(standing => StandingRow(standing))
  live table = data_table.table(@rows, row => row.id, @columns)

  <data_table.Table table={@table} label="Standings" cards={false} class="standings"/>
  if @table.page_count > 1 { <data_table.Footer table={@table} class="standings"/> }
}

view ListedFestival(festival: FestivalView, title: Str) {
  (first, last) = (festival.first_parade, latest_parade_of(festival))

  <section class="stack listed-festival">
    <hgroup>
      <h3>
        "{title} "
        <small class="muted">
          if first == last { "Parade {first}" } else { "Parades {first} to {last}" }
        </small>
      </h3>
      <p>
        match festival.stage {
          :marching | :resting(_) => "Under way."
          :called_off => "Called off, with no champion."
          :finished if festival.champions.is_empty() => "Finished, with no champion."
          :finished => "{crowning(festival)} {how_decided(festival)}"
        }
      </p>
    </hgroup>
    <FestivalTable festival={festival} label={title}/>
  </section>
}

view PastParade(code: Text, parade: ParadeView) {
  <li>
    <a class="card tile" href="/towns/{code}/parades/{parade.number}">
      <Thumbnail route={parade.route}/>
      <h3>"Parade {parade.number}"</h3>
      <p class="muted">{verdict(parade.winners.map(player => player.name))}</p>
    </a>
  </li>
}
