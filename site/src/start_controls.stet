// What comes next between parades: the host starts a parade or a festival, or goes on with one.
import icons { Icon }
import widgets/dialog
import ../../share/limits { max_rounds, min_players }
import ../../src/festival_view { FestivalView }
import ../../src/festivals
import ../../src/parades
import ../../src/town_view { TownView }
import ./promises
import ./town_facts { are_you_sitting_out, next_parade_in, playing_count, resting_festival }

pub view StartControls(town: TownView) {
  if town.role is :host {
    if resting_festival(town) is some(festival) {
      <NextInFestival town={town} festival={festival}/>
    } else if town.has_parades_left {
      <ParadeOrFestival town={town}/>
    }
  }
  for sentence in promises.between_parades(town) { <p class="waiting">{sentence}</p> }
}

view ParadeOrFestival(town: TownView) {
  // One friend wouldn't be enough for a host who is sitting out.
  if town.players.size < min_players and not are_you_sitting_out(town) {
    <p class="waiting">"You can start once a friend has taken a seat."</p>
  } else if playing_count(town) < min_players {
    <p class="waiting">"Two players who aren't sitting out are needed."</p>
  } else {
    <button class="primary" on.click={await Server.parades.start(town.code, town.parades.size + 1)}>
      <Icon name={icons.drum}/>"Start {next_parade_in(town)}"
    </button>
    <FestivalForm town={town}/>
  }
}

view FestivalForm(town: TownView) {
  <form
    class="card festival-form"
    on.submit={await Server.festivals.start(town.code, town.parades.size + 1, form)}
  >
    <h2>"Or play a festival"</h2>
    <label>
      "Rounds"
      <select name="rounds" value="1">
        for rounds in 1..=max_rounds {
          <option value="{rounds}">
            "{rounds.with_noun("round", "rounds")}, with {rounds * playing_count(town)} parades"
          </option>
        }
      </select>
      <small>"Everyone goes first once per round, and the top player is champion."</small>
    </label>
    <button><Icon name={icons.trophy}/>"Start a festival"</button>
  </form>
}

view NextInFestival(town: TownView, festival: FestivalView) {
  <button
    class="primary"
    on.click={await Server.festivals.start_next(town.code, town.parades.size + 1)}
  >
    <Icon name={icons.drum}/>"Start {next_parade_in(town)}"
  </button>
  <button class="call-off" on.click={call_off(town.code, festival.first_parade)}>
    "Call off the festival"
  </button>
}

// This is outside the view, which goes as soon as the festival is over.
action call_off(code: Text, first_parade: Int) {
  skip if running

  detail = "It will have no champion. The points so far stay in the standings."
  if await dialog.confirm(
    "Call off the festival?",
    detail,
    accept: "Call it off",
    decline: "Play on",
    is_destructive: true,
  ) {
    await Server.festivals.call_off(code, first_parade)
  }
}
