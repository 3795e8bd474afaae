// A parade as one player is shown it.
import server/backend { User }
import ../share/errand { Hand, score }
import ../share/route { Route }
import ./access
import ./parade { Parade, Turn }
import ./state { Names, ParadeKey, State }
import ./town_view { Player }

// `hand` is none while it's a secret from the viewer, and `points` is none until the parade ends.
pub data Marcher { player: Player, hand: Hand?, points: Int? }

pub data TurnTaken { player: Player, turn: Turn }

pub data ParadeView {
  key number: Int,
  route: Route,
  marchers: List<Marcher>,
  turns: List<TurnTaken>,
  current_player: Player?,
  turn_began: Moment,
  winners: List<Player>,
}

// Lists a town's parades, oldest first.
pub fn parades_in(db: State, user: User, code: Str) -> List<ParadeView> {
  describe_all(db.names, user, access.parades(db, user, code), access.hands(db, user, code))
}

// This isn't given the State, so the proof in secrecy.stet needn't look inside it.
fn describe_all(
  names: Names,
  user: User,
  parades: [(ParadeKey, Parade)],
  hands: [List<Hand?>],
) -> List<ParadeView> {
  List.filled_by(parades.size, i => {
    ((_, number), parade) = parades[i]
    marchers = List.filled_by(parade.players.size, seat => {
      Marcher(Player(names, user, parade.players[seat]), hands[i][seat], parade.route)
    })

    ParadeView(number, parade, marchers)
  })
}

fn Marcher.new(player: Player, hand: Hand?, route: Route) -> Marcher {
  points = if route.has_ended() { hand.map(errands => score(errands, route)) } else { none }
  Marcher { player, hand, points }
}

fn ParadeView.new(number: Int, parade: Parade, marchers: [Marcher]) -> ParadeView {
  turns = List.filled_by(parade.turns.size, i => {
    TurnTaken { player: marchers[parade.seat_on(i)].player, turn: parade.turns[i] }
  })

  current = marchers.first_where(marcher => parade.current_player() == marcher.player.id)
  ParadeView {
    number,
    route: parade.route,
    marchers,
    turns,
    current_player: current?.player,
    turn_began: parade.turn_began,
    winners: winners_among(marchers),
  }
}

// Nobody wins without a point, so there are no winners before the parade ends.
fn winners_among(marchers: [Marcher]) -> List<Player> {
  best = marchers.filter_map(marcher => marcher.points).max() else 0
  marchers.filter(marcher => best > 0 and marcher.points == best).map(marcher => marcher.player)
}
