// A parade that's under way.
import icons { Icon }
import ../../share/errand { Errand }
import ../../share/route { Route }
import ../../src/parade_view { ParadeView, TurnTaken }
import ../../src/town_view { TownView }
import ./errand_list { ErrandList }
import ./player_name { PlayerName }
import ./promises
import ./sitting_out { SitOut }
import ./town_map { TownMap }
import ./turn_bar { TurnBar, arrow_of, is_your_turn }

// Friends often play in one room, so errands can be covered up. They stay so from screen to screen.
var is_covered = false

pub view Marching(town: TownView, parade: ParadeView) {
  live hand = parade.marchers.first_where(marcher => marcher.player.is_you)?.hand
  live shown: List<Errand> = if @is_covered { [] } else { @hand else [] }

  <div class="with-sidebar">
    <div class="stack board">
      <TurnBar code={town.code} parade={parade} errands={@shown}/>
      <TownMap
        route={parade.route}
        errands={@shown}
        may_steer={is_your_turn(parade)}
        on.steer={turn_bar.march(town.code, parade, value)}
      />
    </div>
    <aside class="stack">
      if @hand is some(errands) {
        <SecretErrands errands={errands} route={parade.route}/>
      } else if promises.to_watcher(town) is some(sentence) {
        <p class="waiting">{sentence}</p>
      }
      <SitOut town={town}/>
      <OrderOfPlay parade={parade}/>
    </aside>
  </div>
}

view SecretErrands(errands: List<Errand>, route: Route) {
  <section class="card stack">
    <div class="row">
      <h2>"Your secret errands"</h2>
      <button class="ghost small end" on.click={@is_covered = not @is_covered}>
        <Icon name={if @is_covered { icons.eye } else { icons.eye_off }}/>
        if @is_covered { "Show" } else { "Hide" }
      </button>
    </div>
    if not @is_covered { <ErrandList errands={errands} route={route}/> }
  </section>
}

// Each player's moves are shown beside them, since those hint at what they're after.
view OrderOfPlay(parade: ParadeView) {
  <section class="card stack">
    <h2>"Order of play"</h2>
    <ol class="people order">
      for marcher in parade.marchers key marcher.player.id {
        id = marcher.player.id
        <li aria-current={if parade.current_player?.id == id { "step" }}>
          <PlayerName player={marcher.player}/>
          <Moves turns={parade.turns.filter(taken => taken.player.id == id)}/>
        </li>
      }
    </ol>
  </section>
}

view Moves(turns: List<TurnTaken>) {
  <span class="moves">
    for i, taken in turns key i {
      match taken.turn {
        :marched(direction) => <span role="img" aria-label={direction.name}>
          <Icon name={arrow_of(direction)}/>
        </span>
        :skipped => <span role="img" aria-label="skipped"><Icon name={icons.hourglass}/></span>
      }
    }
  </span>
}
