// A parade as one player is shown it.
import server/backend { User }
import ../share/errand { Hand, score }
import ../share/limits { max_turns_shown }
import ../share/route { Route }
import ./access
import ./parade { Parade, Turn }
import ./state { Names, ParadeKey, State }
import ./town_view { Player }

// `hand` is none while it's a secret from the viewer, and `points` is none until the parade ends.
pub data Marcher { player: Player, hand: Hand?, points: Int? }

pub data TurnTaken { player: Player, turn: Turn }

pub data ParadeView {
  key number: Int,
  route: Route,
  marchers: List<Marcher>,
  turn_count: Int,
  turns: List<TurnTaken>,  // only the latest, if there are very many
  current_player: Player?,
  turn_began: Moment,
  winners: List<Player>,
}

// Lists a town's parades, oldest first.
pub fn parades_in(db: State, user: User, code: Text) -> List<ParadeView> {
  claim are_parades_to_show(db, user, code, result)
  claim every shown in result { names_its_players(shown, db.names, user) }

  parades = access.parades(db, user, code)
  describe_all(db.names, user, parades, access.hands(db, user, code, parades))
}

// This isn't given the State, so the proof in secrecy.stet needn't look inside it.
fn describe_all(
  names: Names,
  user: User,
  parades: [(ParadeKey, Parade)],
  hands: [List<Hand?>],
) -> List<ParadeView> {
  claim result.size == parades.size
  claim every shown in result { names_its_players(shown, names, user) }
  claim every i in 0..result.size {
    result[i].number == parades[i].0.1 and describes(result[i], parades[i].1, hands[i])
  }

  List.filled_by(parades.size, i => {
    ((_, number), parade) = parades[i]
    ParadeView(names, user, number, parade, hands[i])
  })
}

fn Marcher.new(player: Player, hand: Hand?, route: Route) -> Marcher {
  points = if route.has_ended() { hand.map(errands => score(errands, route)) } else { none }
  Marcher { player, hand, points }
}

fn ParadeView.new(
  names: Names,
  user: User,
  number: Int,
  parade: Parade,
  hands: [Hand?],
) -> ParadeView {
  claim result.number == number and describes(result, parade, hands)
  claim names_its_players(result, names, user)

  marchers = List.filled_by(parade.players.size, seat => {
    Marcher(Player(names, user, parade.players[seat]), hands[seat], parade.route)
  })

  left_out = max(parade.turns.size - max_turns_shown, 0)
  turns = List.filled_by(parade.turns.size - left_out, i => {
    at = left_out + i
    TurnTaken { player: marchers[parade.seat_on(at)].player, turn: parade.turns[at] }
  })

  current: read Marcher? =
    marchers.first_where(marcher => parade.current_player() == marcher.player.id)
  ParadeView {
    number,
    route: parade.route,
    marchers,
    turn_count: parade.turns.size,
    turns,
    current_player: current?.player,
    turn_began: parade.turn_began,
    winners: winners_among(marchers),
  }
}

// Nobody wins without a point, so there are no winners before the parade ends.
fn winners_among(marchers: [Marcher]) -> List<Player> {
  claim result == marchers.filter(marcher => has_won(marcher, marchers)).map(it => it.player)

  best = marchers.filter_map(marcher => marcher.points).max() else 0
  marchers.filter(marcher => best > 0 and marcher.points == best).map(marcher => marcher.player)
}

// ## What the claims mean

// Someone with a seat is shown each of the town's parades, truly, and anyone else is shown none.
pub spec fn are_parades_to_show(db: State, user: User, code: Text, views: [ParadeView]) -> Bool {
  if not db.is_seated(code, user.id) { return views.is_empty() }
  every shown in views { is_parade_to_show(db, user, code, shown) } and every number: Int {
    db.parades.row((code, number)) is none or any shown in views { shown.number == number }
  }
}

// The hand beside each player is the one that was dealt to them in this parade.
spec fn is_parade_to_show(db: State, user: User, code: Text, shown: ParadeView) -> Bool {
  parade = db.parades.row((code, shown.number)) else return false
  is_view_of(shown, parade) and every marcher in shown.marchers {
    access.is_hand_to_show(db, user, (code, shown.number, marcher.player.id), marcher.hand)
  }
}

spec fn describes(shown: ParadeView, parade: Parade, hands: [Hand?]) -> Bool {
  is_view_of(shown, parade)
    and shown.marchers.size <= hands.size
    and every seat in 0..shown.marchers.size { identical(shown.marchers[seat].hand, hands[seat]) }
}

spec fn is_view_of(shown: ParadeView, parade: Parade) -> Bool {
  marchers = shown.marchers
  left_out = parade.turns.size - shown.turns.size
  shown.route == parade.route
    and shown.current_player?.id == parade.current_player()
    and marchers.size == parade.players.size
    and shown.turn_count == parade.turns.size
    and shown.turns.size == min(parade.turns.size, max_turns_shown)
    and every i, taken in shown.turns {
      taken.turn == parade.turns[left_out + i]
        and taken.player.id == parade.players[(left_out + i) % parade.players.size]
    }
    and every seat in 0..marchers.size { marchers[seat].player.id == parade.players[seat] }
    and every marcher in marchers { is_scored(marcher, parade.route) }
    and shown.winners == marchers.filter(marcher => has_won(marcher, marchers)).map(it => it.player)
}

pub spec fn names_its_players(shown: ParadeView, names: Names, user: User) -> Bool {
  every marcher in shown.marchers {
    Player { id, name, is_you } = marcher.player
    names.row(id) == name and is_you == (id == user.id)
  }
}

spec fn is_scored(marcher: Marcher, route: Route) -> Bool {
  if route.has_ended() and marcher.hand is some(hand) {
    marcher.points == score(hand, route)
  } else {
    marcher.points is none
  }
}

// A winner has a point, and nobody has more.
spec fn has_won(marcher: Marcher, marchers: [Marcher]) -> Bool {
  points = marcher.points else return false
  points > 0 and every other in marchers { (other.points else 0) <= points }
}
