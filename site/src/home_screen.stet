// The first screen lists a player's towns, and lets them open or find another.
import router
import ../../share/grid { Grid }
import ../../share/pace { Pace }
import ../../src/town_list { ListedTown }
import ../../src/towns
import ./how_to_play { Rules }
import ./layout { Field, Shell }
import ./thumbnail { Thumbnail }

view HomeScreen() at "/" in Shell {
  live my_towns = await Server.town_list.mine()

  <div class="with-sidebar">
    <div class="stack">
      <h1>"Your towns"</h1>
      if @my_towns.is_empty() {
        <p class="empty">"You aren't in a town yet. Open one, or ask a friend for their link."</p>
        <Rules/>
      }
      <ul class="tiles">
        for town in @my_towns { <TownCard town={town}/> }
      </ul>
    </div>
    <aside class="stack"><OpenTownForm/><FindTownForm/></aside>
  </div>
}

view TownCard(town: ListedTown) {
  <li>
    <a class="card tile" href="/towns/{town.code}">
      <Thumbnail route={town.route}/>
      <h3>{town.name}</h3>
      <p class="muted">{town.players.join(", ")}</p>
      match town.stage {
        :your_turn => <span class="badge primary">"Your turn"</span>
        :marching => <span class="badge success">"Marching"</span>
        :gathering => <span class="badge">"Gathering"</span>
        :resting => <span class="badge">"Parade over"</span>
      }
    </a>
  </li>
}

view FindTownForm() {
  <form
    class="card"
    on.submit={
      code = await Server.towns.find(form)
      router.push("/towns/{code}")
    }
  >
    <h2>"Join your friends"</h2>
    <Field label="Town code" name="code" required autocomplete="off" autocapitalize="characters"/>
    <button>"Find the town"</button>
  </form>
}

view OpenTownForm() {
  <form
    class="card"
    on.submit={
      code = await Server.towns.open(form)
      router.push("/towns/{code}")
    }
  >
    <h2>"Open a town"</h2>
    <Field label="Town name" name="name" placeholder="Little Snoring" required autocomplete="off"/>
    <label>
      "Size"
      <select name="grid" value="borough">
        for grid in Grid.all {
          <option value={grid.name}>"{grid.label}, with {grid.columns * grid.rows} houses"</option>
        }
      </select>
      <small>"For five or six players, a city gives everyone a say."</small>
    </label>
    <label>
      "Pace"
      <select name="pace" value="brisk">
        for pace in Pace.all {
          <option value={pace.name}>"{pace.label}, with {pace.turn_time_text} per turn"</option>
        }
      </select>
      <small>"After that, the others may skip the turn."</small>
    </label>
    <button class="primary">"Open the town"</button>
  </form>
}
