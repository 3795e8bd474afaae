// A town is where one group of friends plays.
import ../share/grid { Grid }
import ../share/limits { max_players }
import ../share/pace { Pace }

// A form shows the message that follows the `where`.
pub type TownName = Text
  where not it.is_blank() and it.char_count() <= 40, "Name your town, in up to 40 characters."

// Some players' ids, in order. In a parade or a festival, that's an order of play.
pub type Seats = List<Text> where it.size <= max_players and has_no_repeats(it)

pub data Town {
  name: TownName,
  grid: Grid,
  pace: Pace,
  host: Text,
  players: Seats,  // in the order that they sat down
  sitting_out: List<Text> = [],
  is_locked: Bool = false,

  // When it's deleted, unless it's played in first. An earlier release saved none.
  expires: Moment? = none,
} where players.has(host) and sitting_out.all(id => players.has(id))

fn has_no_repeats(ids: [Text]) -> Bool {
  every i in 0..ids.size {
    every j in 0..i { ids[i] != ids[j] }
  }
}
