// One parade through a town: who is in it, where it has gone, and whose turn it is.
import ../share/pace { Pace }
import ../share/route { Direction, Route }
import ../share/limits { min_players }
import ./town { Seats }

pub type Turn = marched(Direction) | skipped

// `players` is in the order of play, and `turns` has what was done on each turn so far.
pub data Parade {
  players: Seats,
  pace: Pace,
  route: Route,
  turns: List<Turn> = [],
  turn_began: Moment,
} where players.size >= min_players

// The position in `players` of whoever has this turn. Both are counted from 0.
pub fn Parade.seat_on(self, turn: Size) -> Int { turn % @players.size }

pub fn Parade.current_player(self) -> Text? {
  claim (result is none) == @route.has_ended()
  claim if result is some(id) { id == @players[@turns.size % @players.size] }

  if @route.has_ended() { none } else { @players[@seat_on(@turns.size)] }
}

pub fn Parade.is_marching(self, player_id: Text) -> Bool {
  @players.has(player_id) and not @route.has_ended()
}

pub fn Parade.is_overdue(self, now: Moment) -> Bool {
  not @route.has_ended() and now >= @turn_began + @pace.turn_time
}

pub fn Parade.march(edit self, direction: Direction, now: Moment) {
  @route = @route.extended(direction)
  @turns.push(:marched(direction))
  @turn_began = now
}

pub fn Parade.skip_turn(edit self, now: Moment) {
  @turns.push(:skipped)
  @turn_began = now
}
