// The first screen lists a player's towns, and lets them open another.
import router
import ../../share/grid { Grid }
import ../../share/pace { Pace }
import ../../src/towns { ListedTown }
import ./layout { Field, Shell }

view HomeScreen() at "/" in Shell {
  live my_towns = await Server.towns.mine()

  <div class="with-sidebar">
    <div class="stack">
      <h1>"Your towns"</h1>
      if @my_towns.is_empty() {
        <p class="empty">"You aren't in a town yet. Open one, or ask a friend for their link."</p>
      }
      <ul class="town-cards">
        for town in @my_towns { <TownCard town={town}/> }
      </ul>
    </div>
    <aside class="stack"><OpenTownForm/></aside>
  </div>
}

view TownCard(town: ListedTown) {
  <li class="card town-card">
    <h3><a href="/towns/{town.code}">{town.name}</a></h3>
    <p class="muted">{town.players.join(", ")}</p>
  </li>
}

view OpenTownForm() {
  <form
    class="card"
    on.submit={
      code = await Server.towns.open(form)
      router.push("/towns/{code}")
    }
  >
    <h2>"Open a town"</h2>
    <Field label="Town name" name="name" placeholder="Little Snoring" required autocomplete="off"/>
    <label>
      "Size"
      <select name="grid" value="borough">
        for grid in Grid.all {
          <option value={grid.name}>"{grid.label}, with {grid.columns * grid.rows} houses"</option>
        }
      </select>
    </label>
    <label>
      "Pace"
      <select name="pace" value="brisk">
        for pace in Pace.all {
          <option value={pace.name}>"{pace.label}, with {pace.turn_time_text} per turn"</option>
        }
      </select>
      <small>"After that, the others may skip the turn."</small>
    </label>
    <button class="primary">"Open the town"</button>
  </form>
}
