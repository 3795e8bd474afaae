// A parade that has ended, with the town's two halves, everyone's errands and their scores.
import icons { Icon }
import ../../share/route { Route, Side }
import ../../src/parade_view { Marcher, ParadeView }
import ./errand_list { ErrandList }
import ./player_name { PlayerName }
import ./town_map { TownMap }

// `children` say what happens next.
pub view Finale(parade: ParadeView, children: view()) {
  live ranked = parade.marchers.sorted_by(marcher => -(marcher.points else 0))
  var chosen = @ranked.find_where(marcher => marcher.player.is_you) else 0

  <div class="with-sidebar">
    <div class="stack board">
      <div class="card headline">
        <Icon name={icons.party_popper} class="popper"/>
        <hgroup>
          <h2 role="status">{verdict(parade.winners.map(player => player.name))}</h2>
          <p class="halves">
            for side in Side.all { <HalfCount route={parade.route} side={side}/> }
          </p>
        </hgroup>
      </div>
      if @ranked.get(@chosen) is some(marcher) {
        <TownMap route={parade.route} errands={marcher.hand else []}/>
        <p class="muted caption">"The map shows {marcher.player.name}'s errands."</p>
      }
    </div>
    <aside class="stack">
      children()
      for i, marcher in @ranked key marcher.player.id {
        <Result
          marcher={marcher}
          route={parade.route}
          is_chosen={i == @chosen}
          on.choose={@chosen = i}
        />
      }
    </aside>
  </div>
}

pub fn verdict(winners: [Text]) -> Text {
  if winners.is_empty() { return "Nobody's errands came true" }
  if winners.size == 1 { "{listed(winners)} wins!" } else { "{listed(winners)} share the win!" }
}

pub fn listed(names: [Text]) -> Text {
  (others, last) = (names[..names.size - 1], names[names.size - 1])
  if others.is_empty() { last } else { "{others.join(", ")} and {last}" }
}

expect verdict([]) == "Nobody's errands came true"
expect verdict(["Ann"]) == "Ann wins!"
expect verdict(["Ann", "Bo", "Cy"]) == "Ann, Bo and Cy share the win!"

view HalfCount(route: Route, side: Side) {
  count = route.grid.houses().count(house => route.side_of(house) == side)

  <span class={side.name}>"{count} houses {side.name}"</span>
}

view Result(marcher: Marcher, route: Route, is_chosen: Bool, on.choose) {
  <section class="card stack result" class.chosen={is_chosen}>
    <div class="row">
      <PlayerName player={marcher.player}/>
      <b class="points">{(marcher.points else 0).with_noun("point", "points")}</b>
      <button
        class="ghost small"
        aria-label="Map {marcher.player.name}'s errands"
        aria-pressed={is_chosen}
        on.click={on.choose()}
      >
        <Icon name={icons.map_pin}/>"Map"
      </button>
    </div>
    <ErrandList errands={marcher.hand else []} route={route}/>
  </section>
}
