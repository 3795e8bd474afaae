// Deals hands that are worth playing for.
import random { Rng }
import server/private_rows { Private }
import ../share/errand { Errand, Hand, Wish }
import ../share/grid { Grid, House }
import ../share/route { Direction, Route }

// An errand's houses are at most this many steps apart, so that it's easy to read on the map.
const max_distance = 3

// The hand is sealed before any other module gets it. Each has its own seed, so a player can't work
// out the others from theirs.
pub fn deal_to(owner: Str, grid: Grid) -> Private<Hand> fails nothing {
  claim result.owner == owner and holds_fair_hand(result, grid)

  // Whoever could guess the seed would know the hand, without ever opening it.
  claim before deal(_, seed) {
    last Random.bytes(8) returned drawn and seed == drawn.load_le64(0)
  }

  Private(owner, deal(grid, Random.bytes(8).load_le64(0)))
}

// All three errands are taken from one imagined route, so they can always come true together.
fn deal(grid: Grid, seed: u64) -> Hand {
  claim is_fair(result, grid)

  var rng = random.new(seed)
  route = random_route(grid, edit rng)
  var deck = errands_granted_by(route)
  rng.shuffle(edit deck)
  hand = draw_hand(deck, grid)
  prove is_won_by(hand, route)
  hand
}

fn draw_hand(take deck: List<Errand>, grid: Grid) -> Hand {
  claim every errand in result { (old deck).has(errand) }
  claim is_varied(result)

  apart = draw(edit deck, grid, errand => errand.wish is :apart)
  together = draw(edit deck, grid, errand => errand.wish is :together)

  // One errand is decided near the end, so that everyone has something left to play for.
  third = draw(edit deck, grid, errand => [apart, together, errand].any(it => is_late(it, grid)))
  west_to_east([apart, together, third], grid)
}

fn west_to_east(hand: Hand, grid: Grid) -> Hand {
  proved require is_varied(hand)
  claim is_varied(result)
  claim every errand in result { hand.has(errand) }

  hand.sorted_by(errand => deciding_column(errand, grid))
}

// Takes the first errand that suits, and discards all that overlap it.
fn draw(edit deck: List<Errand>, grid: Grid, suits: fn(Errand) -> Bool) -> Errand {
  drawn = copy (deck.first_where(suits) else panic("every column offers both kinds of errand"))
  deck.retain(errand => not overlap(errand, drawn, grid))
  drawn
}

fn overlap(a: Errand, b: Errand, grid: Grid) -> Bool {
  a.names(b.first) or a.names(b.second) or deciding_column(a, grid) == deciding_column(b, grid)
}

// An errand is decided by the time that the parade has crossed this column. A house in the first or
// last row doesn't count, since its side is known from the start.
fn deciding_column(errand: Errand, grid: Grid) -> Int {
  inner = [errand.first, errand.second].filter(house => 0 < house.row < grid.rows - 1)
  inner.map(house => house.column).max() else 0
}

fn is_late(errand: Errand, grid: Grid) -> Bool { deciding_column(errand, grid) >= grid.columns - 2 }

fn random_route(grid: Grid, edit rng: Rng) -> Route {
  claim result.grid == grid and result.has_ended()

  var route = Route(grid)
  while rng.choice(Direction.all.filter(it => route.obstacle(it) is none)) is some(direction) {
    invariant route.grid == grid

    route = route.extended(direction)
  }

  route
}

// Leaves out any errand that's decided before the first turn, since nobody could affect it.
fn errands_granted_by(route: Route) -> List<Errand> {
  proved require route.has_ended()
  claim every errand in result { is_in_deck(errand, route) }

  (start, houses) = (Route(route.grid), route.grid.houses())
  var errands = List<Errand>()
  for i, first in houses {
    invariant every errand in errands { is_in_deck(errand, route) }

    for second in houses[i + 1..] {
      if distance(first, second) > max_distance { continue }
      wish: Wish = if route.side_of(first) == route.side_of(second) { :together } else { :apart }
      errand = Errand { first, second, wish }
      if errand.outcome(start) is :undecided { errands.push(errand) }
    }
  }

  errands
}

fn distance(a: House, b: House) -> Int { (a.column - b.column).abs() + (a.row - b.row).abs() }

// ## What the claims mean

pub spec fn holds_fair_hand(sealed: Private<Hand>, grid: Grid) -> Bool {
  opaque

  any hand: Hand {
    is_fair(hand, grid) and identical(sealed, Private(sealed.owner, hand))
  }
}

spec fn is_fair(hand: Hand, grid: Grid) -> Bool {
  every errand in hand { is_playable(errand, grid) }
    and is_varied(hand)
    and any route: Route { route.grid == grid and is_won_by(hand, route) }
}

// Its houses are in the town and at most three steps apart, and it's undecided before the first
// turn.
spec fn is_playable(errand: Errand, grid: Grid) -> Bool {
  Errand { first, second, .. } = errand
  grid.has(first)
    and grid.has(second)
    and (first.column - second.column).abs() + (first.row - second.row).abs() <= 3
    and errand.outcome(Route(grid)) is :undecided
}

// It has both kinds of errand, and names six different houses.
spec fn is_varied(hand: [Errand]) -> Bool {
  hand.any(errand => errand.wish is :apart)
    and hand.any(errand => errand.wish is :together)
    and every i in 0..hand.size {
      every j in 0..i { share_no_house(hand[i], hand[j]) }
    }
}

spec fn share_no_house(a: Errand, b: Errand) -> Bool {
  a.first != b.first and a.first != b.second and a.second != b.first and a.second != b.second
}

spec fn is_won_by(hand: Hand, route: Route) -> Bool {
  route.has_ended() and every errand in hand { errand.outcome(route) is :came_true }
}

spec fn is_in_deck(errand: Errand, route: Route) -> Bool {
  is_playable(errand, route.grid) and errand.outcome(route) is :came_true
}
