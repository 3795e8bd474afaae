// Says whose turn it is, and has the buttons for taking or skipping it.
import icons { Icon }
import widgets/relative_time { RelativeTime }
import widgets/shortcuts
import ../../share/errand { Errand, Outcome }
import ../../share/route { Direction, Route }
import ../../src/parade_view { ParadeView }
import ../../src/parades { TurnId }
import ../../src/town_view { Player }
import ./errand_list { letter_of }

pub const steering_keys = [
  shortcuts.Command { id: Direction.north, label: "March north", keys: "n" },
  shortcuts.Command { id: Direction.east, label: "March east", keys: "e" },
  shortcuts.Command { id: Direction.south, label: "March south", keys: "s" },
]

pub fn is_your_turn(parade: ParadeView) -> Bool { parade.current_player?.is_you == true }

fn turn_id(code: Str, parade: ParadeView) -> TurnId {
  TurnId { code, parade: parade.number, turn: parade.turn_count }
}

pub action march(code: Text, parade: ParadeView, direction: Direction) {
  skip if running

  await Server.parades.march(turn_id(code, parade), direction)
}

// The town and the parade that the keys steer, while a TurnBar shows that it's the player's turn.
// The top bar hears keys too, and is outside the town's screen.
var steered: (Text, ParadeView)? = none
var keys = shortcuts.Listener()

pub fn steer_by_key(press: KeyEvent) {
  if press.repeat { return }
  (code, parade) = @steered else return
  if @keys.press(press, steering_keys) is some(direction) { march(code, parade, direction) }
}

pub table arrow_of(direction: Direction) -> icons.Drawing {
  :north => icons.arrow_up
  :east  => icons.arrow_right
  :south => icons.arrow_down
}

pub view TurnBar(code: Text, parade: ParadeView, errands: List<Errand>) {
  live is_overdue = Server.parades.is_overdue(code, parade.number)

  task offer_keys {
    run while is_your_turn(parade)
    restart on code, parade

    @steered = (code, parade)
    _offer = on_exit(() => @steered = none)
    await sleep(forever)
  }

  player = parade.current_player else return

  <div class="card headline" class.your-turn={player.is_you} tabindex="-1">
    <hgroup>
      <h2 aria-live="polite">
        if player.is_you { "Your turn" } else { "{player.name}'s turn" }
      </h2>
      <TurnHint player={player} began={parade.turn_began} is_overdue={@is_overdue == true}/>
    </hgroup>
    if player.is_you {
      <div class="directions">
        for direction in Direction.all {
          <MarchButton
            route={parade.route}
            direction={direction}
            errands={errands}
            on.click={march(code, parade, direction)}
          />
        }
      </div>
    } else if @is_overdue == true and parade.marchers.any(marcher => marcher.player.is_you) {
      <button on.click={await Server.parades.skip_turn(turn_id(code, parade))}>
        "Skip their turn"
      </button>
    }
  </div>
}

view TurnHint(player: Player, began: Moment, is_overdue: Bool) {
  <p>
    match (player.is_you, is_overdue) {
      (true, false) => "Which way does the parade go?"
      (true, true) => "Your time is up, so the others may skip you."
      (false, false) => "They're choosing the next block."
      (false, true) => {
        "It began "
        <RelativeTime at={began} is_past={true}/>
        "."
      }
    }
  </p>
}

view MarchButton(route: Route, direction: Direction, errands: List<Errand>, ...button) {
  is_open = route.obstacle(direction) is none
  <button
    class.primary={is_open}
    disabled={not is_open}
    aria-label="March {direction.name}"
    aria-describedby="stakes-{direction.name}"
    ...
  >
    <span><Icon name={arrow_of(direction)}/>{direction.name}</span>
    <small id="stakes-{direction.name}">
      if is_open { {stakes(route, direction, errands)} }
    </small>
  </button>
}

// Says which errands a move would decide, as in "wins A, loses C".
fn stakes(route: Route, direction: Direction, errands: [Errand]) -> Text {
  next = route.extended(direction)
  var effects = List<Text>()
  for i, errand in errands {
    outcome = errand.outcome(next)
    if outcome == errand.outcome(route) { continue }
    effects.push("{if outcome is :came_true { "wins" } else { "loses" }} {letter_of(i)}")
  }

  effects.join(", ")
}
