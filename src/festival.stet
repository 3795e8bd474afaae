// A festival: a run of parades in which each player goes first once per round.
//
// It has *parades to start* until its final one begins, and after that nobody can withdraw from it
// or call it off. It's *under way* for longer, until that parade ends. Being called off ends both.
import ../share/limits { max_rounds, min_players }
import ./town { Seats }

pub type Rounds = Int where 1 <= it <= max_rounds

pub data Festival {
  rounds: Rounds,
  players: Seats,       // in its first parade's order of play
  remaining: Seats,     // those who haven't withdrawn, in its next parade's order of play
  leaders: List<Text>,  // who went first in each of its parades that has started
  is_called_off: Bool = false,
}
  where (is_called_off or remaining.size >= min_players)
    and remaining.all(id => players.has(id))
    and take_turns(remaining, leaders, rounds)

// Nobody has gone first more than once per round. Those who are due sooner have done so no more
// often than those after them, and at most once less. Whoever has just done so is due last.
fn take_turns(order: [Text], leaders: [Text], rounds: Int) -> Bool {
  latest = leaders.last() else return false
  every i, id in order {
    times_led(leaders, id) <= rounds and (id != latest or i == order.size - 1) and every j in 0..i {
      0 <= times_led(leaders, id) - times_led(leaders, order[j]) <= 1
    }
  }
}

fn times_led(leaders: [Text], player_id: Text) -> Int { leaders.count(id => id == player_id) }

// A festival whose first parade has just started, with this order of play.
pub fn Festival.new(players: Seats, rounds: Rounds) -> Festival {
  require players.size >= min_players
  claim never panics

  Festival { rounds, players, remaining: passed_on(players), leaders: [players[0]] }
}

fn passed_on(order: Seats) -> Seats { order[1..] + [order[0]] }

// Who goes first in its next parade. It has no more if this is none, though its last may still be
// under way.
pub fn Festival.next_leader(self) -> Text? {
  claim (result is none) == (@is_called_off or @is_played_out())

  if @is_called_off { return none }
  leader = @remaining[0]
  if times_led(@leaders, leader) < @rounds { leader } else { none }
}

pub fn Festival.has_parades_to_start(self) -> Bool { @next_leader() is not none }

pub fn Festival.parades_started(self) -> Int { @leaders.size }

// How many parades it will have had, if nobody else withdraws and it isn't called off.
pub fn Festival.length(self) -> Int {
  @parades_started() + @remaining.sum(id => @rounds - times_led(@leaders, id))
}

// The town's numbers for its parades, given the number of its first, which it's saved under.
pub fn Festival.latest_parade(self, first: Int) -> Int { first + @parades_started() - 1 }
pub fn Festival.next_parade(self, first: Int) -> Int { first + @parades_started() }
pub fn Festival.final_parade(self, first: Int) -> Int { first + @length() - 1 }

// The festival once its next parade has started.
pub fn Festival.advanced(self) -> Festival {
  require @has_parades_to_start()

  // Anyone going first out of turn would panic, so this says that nobody does.
  claim never panics

  Festival { ..self, remaining: passed_on(@remaining), leaders: @leaders + [@remaining[0]] }
}

pub fn Festival.without(self, player_id: Text) -> Festival {
  claim never panics
  claim every id: Text {
    result.remaining.has(id) == (@remaining.has(id) and id != player_id)
  }

  claim result.remaining == @remaining.filter(id => result.remaining.has(id))
  claim result.is_called_off == (@is_called_off or result.remaining.size < 2)

  var remaining = copy @remaining
  _ = remaining.remove(remaining.find(player_id) else return self)
  Festival { ..self, remaining, is_called_off: @is_called_off or remaining.size < min_players }
}

// It wasn't called off, and everyone who remains has gone first exactly once per round.
pub spec fn Festival.is_played_out(self) -> Bool {
  not @is_called_off
    and every id in @remaining { @leaders.count(leader => leader == id) == @rounds }
}
