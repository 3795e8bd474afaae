// A festival's table: who ranks where, who is champion, and why.
import ./parade_view { ParadeView }
import ./town_view { Player }

// `points` has one entry for each finished parade that the player was in, oldest first.
pub data Tally { player: Player, points: List<Int>, total: Int, wins: Int }

// Someone who withdrew has no place.
pub data Line { tally: Tally, place: Int? }

// `parade` is the latest in which two players' points differ, counting from the festival's first.
pub type TieBreak = wins | parade(Int)

// Only a parade that has ended has points or winners.
pub fn Tally.new(player: Player, parades: [ParadeView]) -> Tally {
  points = parades.filter_map(parade => {
    parade.marchers.first_where(marcher => marcher.player.id == player.id)?.points
  })

  wins = parades.count(parade => parade.winners.any(winner => winner.id == player.id))
  Tally { player, total: points.sum(), points, wins }
}

// Lists the remaining players best first, and then those who withdrew.
pub fn lines_of(remaining: [Tally], withdrawn: [Tally]) -> List<Line> {
  placed = remaining.map(tally => Line { tally, place: place_of(tally, remaining) })
  foot = withdrawn.sorted_by(tally => (-tally.total, -tally.wins))
  placed.sorted_by(line => line.place else 0) + foot.map(tally => Line { tally, place: none })
}

fn place_of(tally: Tally, field: [Tally]) -> Int { 1 + field.count(it => is_ahead(it, tally)) }

fn is_ahead(a: Tally, b: Tally) -> Bool {
  if a.total != b.total { return a.total > b.total }
  if a.wins != b.wins { return a.wins > b.wins }
  at = latest_difference(a.points, b.points) else return false
  a.points[at] > b.points[at]
}

fn latest_difference(a: [Int], b: [Int]) -> Int? {
  for at in reverse 0..min(a.size, b.size) {
    if a[at] != b[at] { return at }
  }

  none
}

// Who is champion, if the festival finishes with this table.
pub fn champions_of(lines: [Line]) -> List<Player> {
  lines.filter(line => line.place == 1 and line.tally.total > 0).map(line => line.tally.player)
}

// What puts those at the top ahead of the next player, if their points don't.
pub fn tie_break_in(lines: [Line]) -> TieBreak? {
  top = (try lines.first()).tally
  next = (try lines.first_where(line => line.place is some(place) and place > 1)).tally
  if top.total != next.total { return none }
  if top.wins != next.wins { return :wins }
  :parade(1 + try latest_difference(top.points, next.points))
}
