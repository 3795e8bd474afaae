// Lists who has a seat, with the buttons that go with the seats.
import ../../share/limits { max_players }
import ../../src/seats
import ../../src/town_view { Player, TownView }
import ./closing_town { CloseButton }
import ./giving_up_seat { give_up_seat }
import ./player_name { PlayerName }
import ./town_facts { is_marching }

pub view SeatList(town: TownView) {
  <section class="card stack">
    <h2>"Players " <small class="muted">"{town.players.size} of {max_players}"</small></h2>
    <ul class="people seats" tabindex="-1">
      for player in town.players { <Seat town={town} player={player}/> }
    </ul>
    if town.role is :host {
      <div class="row"><LockButton town={town}/><CloseButton town={town}/></div>
    }
  </section>
}

view Seat(town: TownView, player: Player) {
  <li>
    <PlayerName player={player}/>
    if town.sitting_out.has(player.id) { <span class="badge warning">"Sitting out"</span> }
    if player.id == town.host.id {
      <span class="badge">"Host"</span>
    } else if is_marching(town, player) {
      <span class="badge">"Marching"</span>
    } else if player.is_you {
      <button class="ghost small" on.click={await give_up_seat(town, player)}>"Leave"</button>
    } else if town.role is :host {
      <button
        class="ghost small"
        aria-label="Remove {player.name}"
        on.click={await give_up_seat(town, player)}
      >
        "Remove"
      </button>
    }
  </li>
}

view LockButton(town: TownView) {
  <button class="small" on.click={await Server.seats.set_locked(town.code, not town.is_locked)}>
    if town.is_locked { "Unlock the seats" } else { "Lock the seats" }
  </button>
}
