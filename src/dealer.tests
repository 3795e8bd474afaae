import ../share/errand { score }
import ../share/route { endings, route_of }

test "a hand names six of the town's houses, and has both kinds of errand" (grid: Grid, seed: u64) {
  hand = deal(grid, seed)
  expect grid.houses().count(house => hand.any(errand => errand.names(house))) == 6
  expect Wish.all.all(wish => hand.any(errand => errand.wish == wish))
}

test "all of a hand can come true at once, and each errand can be missed" {
  set_time_limit(2m)
  grid = each(Grid.all)
  routes = endings(Route(grid))
  for seed in 0..200 {
    hand = deal(grid, u64(seed))
    expect routes.any(route => score(hand, route) == 3)
    for errand in hand { expect routes.any(route => errand.outcome(route) is :missed) }
  }
}

test "hands seldom repeat, even in the smallest town" {
  expect Set.of(List.filled_by(100, seed => deal(:village, u64(seed)))).size >= 98
}

// The village gets the most seeds, since that's where the dealer has the least choice.
test "a hand is spread along the route, with an errand still open near the end" {
  set_time_limit(2m)
  grid = each(Grid.all)
  routes = List.filled_by(grid.columns, blocks => route_of(grid, "e".repeat(blocks)))
  seeds = if grid is :village { 5_000 } else { 1_000 }
  for seed in 0..seeds {
    hand = deal(grid, u64(seed))
    open = routes.map(route => hand.count(errand => errand.outcome(route) is :undecided))
    expect open[0] == 3 and open[open.size - 3] > 0
    for i in 1..open.size { expect open[i - 1] - open[i] <= 1 }
  }
}

// ## Every deal that could happen
// These try every route that the dealer could imagine and every errand that a shuffle could put
// first, so no seed can make `draw` run out. They follow the three draws in `draw_hand`.

test "every route's deck has an errand to cut apart, and each leaves one to keep together" {
  set_time_limit(5m)
  grid = each(Grid.all)
  usual = straight_deck(grid)
  for route in endings(Route(grid)) {
    deck = errands_granted_by(route)

    // Only the wishes depend on the route, so the tests below need just one deck.
    expect deck.map(it => (it.first, it.second)) == usual.map(it => (it.first, it.second))

    (aparts, togethers) =
      (deck.filter(it => it.wish is :apart), deck.filter(it => it.wish is :together))
    expect not aparts.is_empty()
    expect aparts.all(apart => togethers.any(together => not overlap(together, apart, grid)))
  }
}

test "any two errands leave a third, which is late if neither of them is" {
  set_time_limit(2m)
  grid = each(Grid.all)
  deck = straight_deck(grid)
  for first in deck {
    rest = deck.filter(errand => not overlap(errand, first, grid))
    for second in rest {
      expect rest.any(third => {
        not overlap(third, second, grid) and [first, second, third].any(it => is_late(it, grid))
      })
    }
  }
}

test "any two houses in the deck can end up together, and can end up apart" {
  set_time_limit(2m)
  grid = each(Grid.all)
  routes = endings(Route(grid))
  for errand in straight_deck(grid) {
    expect routes.any(route => errand.outcome(route) is :came_true)
    expect routes.any(route => errand.outcome(route) is :missed)
  }
}

fn straight_deck(grid: Grid) -> List<Errand> {
  errands_granted_by(route_of(grid, "e".repeat(grid.columns - 1)))
}

// A seed whose hand scores this many points, if the parade goes straight across the village.
pub fn seed_that_scores(points: Int) -> u64 {
  var seed: u64 = 0
  while errand.score(deal(:village, seed), route.route_of(:village, "eeee")) != points { seed += 1 }
  seed
}
