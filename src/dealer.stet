// Deals hands that are worth playing for.
import random { Rng }
import ../share/errand { Errand, Hand, Wish }
import ../share/grid { Grid, House }
import ../share/route { Direction, Route }

// An errand's houses are at most this many steps apart, so that it's easy to read on the map.
const max_distance = 3

// All three errands are taken from one imagined route, so they can always come true together.
pub fn deal(grid: Grid, seed: u64) -> Hand {
  var rng = random.new(seed)
  var deck = errands_granted_by(random_route(grid, edit rng))
  rng.shuffle(edit deck)

  apart = draw(edit deck, errand => errand.wish is :apart)
  together = draw(edit deck, errand => errand.wish is :together)
  either = draw(edit deck, _ => true)

  // This is the order in which the parade will decide them.
  [apart, together, either].sorted_by(errand => max(errand.first.column, errand.second.column))
}

// Takes the first errand that suits, and discards all that share a house with it.
fn draw(edit deck: List<Errand>, suits: fn(Errand) -> Bool) -> Errand {
  drawn = copy (deck.first_where(suits) else panic("every column offers both kinds of errand"))
  deck.retain(errand => not errand.names(drawn.first) and not errand.names(drawn.second))
  drawn
}

fn random_route(grid: Grid, edit rng: Rng) -> Route {
  var route = Route(grid)
  while rng.choice(Direction.all.filter(it => route.obstacle(it) is none)) is some(direction) {
    route = route.extended(direction)
  }

  route
}

// Leaves out any errand that's decided before the first turn, since nobody could affect it.
fn errands_granted_by(route: Route) -> List<Errand> {
  (start, houses) = (Route(route.grid), route.grid.houses())
  var errands = List<Errand>()
  for i, first in houses {
    for second in houses[i + 1..] {
      if distance(first, second) > max_distance { continue }
      wish: Wish = if route.side_of(first) == route.side_of(second) { :together } else { :apart }
      errand = Errand { first, second, wish }
      if errand.outcome(start) is :undecided { errands.push(errand) }
    }
  }

  errands
}

fn distance(a: House, b: House) -> Int { (a.column - b.column).abs() + (a.row - b.row).abs() }
