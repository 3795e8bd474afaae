// A festival's table: who ranks where, who is champion, and why.
import ./parade_view { ParadeView }
import ./town_view { Player }

// `points` has one entry for each finished parade that the player was in, oldest first.
pub data Tally { player: Player, points: List<Int>, total: Int, wins: Int }

// Someone who withdrew has no place.
pub data Line { tally: Tally, place: Int? }

// `parade` is the latest in which two players' points differ, counting from the festival's first.
pub type TieBreak = wins | parade(Int)

// Only a parade that has ended has points or winners.
pub fn Tally.new(player: Player, parades: [ParadeView]) -> Tally {
  claim result.player == player and adds_up(result, parades)

  points = parades.filter_map(parade => {
    parade.marchers.first_where(marcher => marcher.player.id == player.id)?.points
  })

  wins = parades.count(parade => parade.winners.any(winner => winner.id == player.id))
  Tally { player, total: points.sum(), points, wins }
}

// Lists the remaining players best first, and then those who withdrew.
pub fn lines_of(remaining: [Tally], withdrawn: [Tally]) -> List<Line> {
  claim has_best_first(result)
  claim every line in result {
    if line.place is none { withdrawn.has(line.tally) } else { remaining.has(line.tally) }
  }

  claim every tally in remaining + withdrawn {
    any line in result { line.tally == tally }
  }

  foot = withdrawn.sorted_by(tally => (-tally.total, -tally.wins))
  placed(remaining) + foot.map(tally => Line { tally, place: none })
}

fn placed(field: [Tally]) -> List<Line> {
  claim has_best_first(result)
  claim every line in result { line.place is not none and field.has(line.tally) }
  claim every tally in field {
    any line in result { line.tally == tally }
  }

  lines = field.map(tally => Line { tally, place: place_of(tally, field) })
  prove has_best_first(lines)
  lines.sorted_by(line => line.place else 0)
}

fn place_of(tally: Tally, field: [Tally]) -> Int {
  claim (result == 1) == every other in field { not outranks(other, tally) }

  1 + field.count(other => is_ahead(other, tally))
}

fn is_ahead(a: Tally, b: Tally) -> Bool {
  claim result == outranks(a, b)

  if a.total != b.total { return a.total > b.total }
  if a.wins != b.wins { return a.wins > b.wins }
  at = latest_difference(a.points, b.points) else return false
  a.points[at] > b.points[at]
}

fn latest_difference(a: [Int], b: [Int]) -> Int? {
  for at in reverse 0..min(a.size, b.size) {
    if a[at] != b[at] { return at }
  }

  none
}

// Who is champion, if the festival finishes with this table.
pub fn champions_of(lines: [Line]) -> List<Player> {
  claim if has_best_first(lines) { are_champions(result, lines) }

  lines.filter(line => line.place == 1 and line.tally.total > 0).map(line => line.tally.player)
}

// What puts those at the top ahead of the next player, if their points don't.
pub fn tie_break_in(lines: [Line]) -> TieBreak? {
  top = (try lines.first()).tally
  next = (try lines.first_where(line => line.place is some(place) and place > 1)).tally
  if top.total != next.total { return none }
  if top.wins != next.wins { return :wins }
  :parade(1 + try latest_difference(top.points, next.points))
}

// ## What the claims mean

pub spec fn adds_up(tally: Tally, parades: [ParadeView]) -> Bool {
  id = tally.player.id
  tally.points
      == parades.filter_map(parade => parade.marchers.first_where(it => it.player.id == id)?.points)
    and tally.total == tally.points.sum()
    and tally.wins == parades.count(parade => any winner in parade.winners { winner.id == id })
}

// They're just those who haven't withdrawn, who have a point, and whom no remaining player
// outranks.
pub spec fn are_champions(champions: [Player], lines: [Line]) -> Bool {
  every player: Player {
    champions.has(player) == any line in lines {
      line.tally.player == player and line.tally.total > 0 and is_top(line, lines)
    }
  }
}

spec fn has_best_first(lines: [Line]) -> Bool {
  every line in lines { (line.place == 1) == is_top(line, lines) }
}

spec fn is_top(line: Line, lines: [Line]) -> Bool {
  line.place is not none
    and every other in lines { other.place is none or not outranks(other.tally, line.tally) }
}

// More points, or else more wins, or else more points in a parade and the same in each later one.
spec fn outranks(a: Tally, b: Tally) -> Bool {
  opaque

  count = min(a.points.size, b.points.size)
  is_better_lately = any at in 0..count {
    a.points[at] > b.points[at]
      and every later in at + 1..count { a.points[later] == b.points[later] }
  }

  a.total > b.total
    or (a.total == b.total and (a.wins > b.wins or (a.wins == b.wins and is_better_lately)))
}
