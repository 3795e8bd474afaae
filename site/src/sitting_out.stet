// Taking a break without giving up a seat.
import icons { Icon }
import ../../src/seats
import ../../src/town_view { TownView }
import ./promises

pub view SitOut(town: TownView) {
  you = town.players.first_where(player => player.is_you) else return
  is_out = town.sitting_out.has(you.id)

  if is_out {
    <p class="waiting" role="status">{promises.to_player_sitting_out(town, you)}</p>
  }
  <button class="sit-out" on.click={await Server.seats.set_sitting_out(town.code, not is_out)}>
    <Icon name={if is_out { icons.hand } else { icons.armchair }}/>
    if is_out { "Deal me in" } else { "Sit out" }
  </button>
}
