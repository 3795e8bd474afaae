// A parade as one player is shown it.
import server/backend { User }
import ../share/errand { Hand, score }
import ../share/route { Route }
import ./access
import ./parade { Turn }
import ./state { State }
import ./town_view { Player }

// `hand` is none while it's a secret from the viewer, and `points` is none until the parade ends.
pub data Marcher { player: Player, hand: Hand?, points: Int? }

pub data TurnTaken { player: Player, turn: Turn }

pub data ParadeView {
  key number: Int,
  route: Route,
  marchers: List<Marcher>,
  turns: List<TurnTaken>,
  current_player: Player?,
  turn_began: Moment,
  winners: List<Player>,
}

pub fn ParadeView.new(db: State, user: User, code: Str, number: Int) -> ParadeView {
  parade = access.parade(db, user, code, number)
  route = parade.route
  marchers = parade.players.map(id => {
    hand = access.hand(db, user, code, number, id)
    points = if route.has_ended() { hand.map(errands => score(errands, route)) } else { none }
    Marcher { player: Player(db, user, id), hand, points }
  })

  turns = List.filled_by(parade.turns.size, i => {
    TurnTaken { player: Player(db, user, parade.player_on(i)), turn: parade.turns[i] }
  })

  current_player = parade.current_player().map(id => Player(db, user, id))
  winners = winners_among(marchers)
  ParadeView {
    number,
    route,
    marchers,
    turns,
    current_player,
    turn_began: parade.turn_began,
    winners,
  }
}

// Nobody wins without a point, so there are no winners before the parade ends.
fn winners_among(marchers: [Marcher]) -> List<Player> {
  best = marchers.filter_map(marcher => marcher.points).max() else 0
  marchers.filter(marcher => best > 0 and marcher.points == best).map(marcher => marcher.player)
}
