// Who is in a single parade or a festival's first, and who goes first.
import ./rules { playing_from }
import ./town { Seats, Town }

// Those who aren't sitting out, in order of play. `previous` is the order of the parade before.
pub fn order_after(previous: [Text], town: Town) -> Seats {
  claim result.size == town.players.count(id => not town.sitting_out.has(id))
  claim every id in result { town.players.has(id) and not town.sitting_out.has(id) }
  claim if result.size >= 2 { rules.goes_round(town, result) }
  claim if result.size >= 2 { rules.is_led_in_turn(town, previous, result) }
  claim if result.size >= 2 { previous.first() != result[0] }

  first = first_seat(town.players, previous)
  seats = town.players[first..] + town.players[..first]
  proof starts_at_first_player(town, first)
  proof if previous.size > 0 and town.players.find(previous[0]) is some(seat) {
    passes_one_seat(town, seat)
  }

  order = seats.filter(id => not town.sitting_out.has(id))
  prove order == playing_from(town, first)
  order
}

// Seats may have changed since the previous parade, so this goes by its players and not its number.
fn first_seat(seats: [Text], previous: [Text]) -> Int {
  leader = previous.first() else return 0
  if seats.find(leader) is some(seat) { return (seat + 1) % seats.size }
  successor = previous.first_where(id => seats.has(id)) else return 0
  seats.find(successor) else never
}

// ## Why that keeps the rules

// Going round from any seat is the same as going round from the first player whom that reaches.
proof fn starts_at_first_player(town: Town, first: Int) {
  require 0 <= first < town.players.size

  spec order = playing_from(town, first)
  claim order.size == town.players.count(id => not town.sitting_out.has(id))
  claim if order.size > 0 { rules.goes_round(town, order) }

  seats = town.players
  round = seats[first..] + seats[..first]
  filter_join(seats[first..], seats[..first], id => not town.sitting_out.has(id))
  filter_join(seats[..first], seats[first..], id => not town.sitting_out.has(id))
  prove seats == seats[..first] + seats[first..]
  if round.find_where(id => not town.sitting_out.has(id)) is some(passed) {
    seat = if first + passed < seats.size { first + passed } else { first + passed - seats.size }
    prove round == round[..passed] + round[passed..]
    prove seats[seat..] + seats[..seat] == round[passed..] + round[..passed]
    filter_none(round[..passed], id => not town.sitting_out.has(id))
    filter_join(round[..passed], round[passed..], id => not town.sitting_out.has(id))
    filter_join(round[passed..], round[..passed], id => not town.sitting_out.has(id))
    prove order == playing_from(town, seat)
    prove round[passed..] == [round[passed]] + round[passed + 1..]
    filter_join([round[passed]], round[passed + 1..], id => not town.sitting_out.has(id))
    prove order[0] == seats[seat]
    prove seats.find(seats[seat]) == seat
  }
}

// Beginning one seat on puts that seat's player last, or changes nothing if they're sitting out.
proof fn passes_one_seat(town: Town, seat: Int) {
  require 0 <= seat < town.players.size

  spec order = playing_from(town, (seat + 1) % town.players.size)
  claim if town.sitting_out.has(town.players[seat]) {
    order == playing_from(town, seat)
  } else {
    order.last() == town.players[seat]
  }

  seats = town.players
  next = (seat + 1) % seats.size
  others = seats[seat + 1..] + seats[..seat]
  prove seats[seat..] + seats[..seat] == [seats[seat]] + others
  prove seats[next..] + seats[..next] == others + [seats[seat]]
  filter_join([seats[seat]], others, id => not town.sitting_out.has(id))
  filter_join(others, [seats[seat]], id => not town.sitting_out.has(id))
}
