// Deals hands that are worth playing for.
import random { Rng }
import server/private_rows { Private }
import ../share/errand { Errand, Hand, Wish }
import ../share/grid { Grid, House }
import ../share/route { Direction, Route }

// An errand's houses are at most this many steps apart, so that it's easy to read on the map.
const max_distance = 3

// The hand is sealed before any other module gets it. Each has its own seed, so a player can't work
// out the others from theirs.
pub fn deal_to(owner: Str, grid: Grid) -> Private<Hand> fails nothing {
  claim result.owner == owner

  Private(owner, deal(grid, Random.bytes(8).load_le64(0)))
}

// All three errands are taken from one imagined route, so they can always come true together.
fn deal(grid: Grid, seed: u64) -> Hand {
  var rng = random.new(seed)
  var deck = errands_granted_by(random_route(grid, edit rng))
  rng.shuffle(edit deck)

  apart = draw(edit deck, grid, errand => errand.wish is :apart)
  together = draw(edit deck, grid, errand => errand.wish is :together)

  // One errand is decided near the end, so that everyone has something left to play for.
  third = draw(edit deck, grid, errand => [apart, together, errand].any(it => is_late(it, grid)))
  [apart, together, third].sorted_by(errand => deciding_column(errand, grid))
}

// Takes the first errand that suits, and discards all that overlap it.
fn draw(edit deck: List<Errand>, grid: Grid, suits: fn(Errand) -> Bool) -> Errand {
  drawn = copy (deck.first_where(suits) else panic("every column offers both kinds of errand"))
  deck.retain(errand => not overlap(errand, drawn, grid))
  drawn
}

fn overlap(a: Errand, b: Errand, grid: Grid) -> Bool {
  a.names(b.first) or a.names(b.second) or deciding_column(a, grid) == deciding_column(b, grid)
}

// An errand is decided by the time that the parade has crossed this column. A house in the first or
// last row doesn't count, since its side is known from the start.
fn deciding_column(errand: Errand, grid: Grid) -> Int {
  inner = [errand.first, errand.second].filter(house => 0 < house.row < grid.rows - 1)
  inner.map(house => house.column).max() else 0
}

fn is_late(errand: Errand, grid: Grid) -> Bool { deciding_column(errand, grid) >= grid.columns - 2 }

fn random_route(grid: Grid, edit rng: Rng) -> Route {
  var route = Route(grid)
  while rng.choice(Direction.all.filter(it => route.obstacle(it) is none)) is some(direction) {
    route = route.extended(direction)
  }

  route
}

// Leaves out any errand that's decided before the first turn, since nobody could affect it.
fn errands_granted_by(route: Route) -> List<Errand> {
  (start, houses) = (Route(route.grid), route.grid.houses())
  var errands = List<Errand>()
  for i, first in houses {
    for second in houses[i + 1..] {
      if distance(first, second) > max_distance { continue }
      wish: Wish = if route.side_of(first) == route.side_of(second) { :together } else { :apart }
      errand = Errand { first, second, wish }
      if errand.outcome(start) is :undecided { errands.push(errand) }
    }
  }

  errands
}

fn distance(a: House, b: House) -> Int { (a.column - b.column).abs() + (a.row - b.row).abs() }
