// Taking a break without giving up a seat.
import icons { Icon }
import ../../src/seats
import ../../src/town_view { Player, TownView }
import ./town_facts { is_marching, open_festival_of }

pub view SitOut(town: TownView) {
  you = town.players.first_where(player => player.is_you) else return
  is_out = town.sitting_out.has(you.id)

  if is_out {
    <p class="waiting" role="status">{what_it_means(town, you)}</p>
  }
  <button class="sit-out" on.click={await Server.seats.set_sitting_out(town.code, not is_out)}>
    <Icon name={if is_out { icons.hand } else { icons.armchair }}/>
    if is_out { "Deal me in" } else { "Sit out" }
  </button>
}

fn what_it_means(town: TownView, you: Player) -> Str {
  if open_festival_of(town, you) is not none {
    "You're sitting out once this festival is over. Until then, you're still in all its parades."
  } else if is_marching(town, you) {
    "You're sitting out once this parade ends. Until then, you still take your turns."
  } else {
    "You're sitting out, so you watch the parades and get no errands."
  }
}
