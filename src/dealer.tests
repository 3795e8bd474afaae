import ../share/errand { score }
import ../share/route { endings, route_of }

test "a hand names six of the town's houses, and has both kinds of errand" (grid: Grid, seed: u64) {
  hand = deal(grid, seed)
  expect grid.houses().count(house => hand.any(errand => errand.names(house))) == 6
  expect Wish.all.all(wish => hand.any(errand => errand.wish == wish))
}

test "all of a hand can come true at once, and each errand can be missed" {
  grid = each(Grid.village, Grid.borough)
  routes = endings(Route(grid))
  for seed in 0..200 {
    hand = deal(grid, u64(seed))
    expect routes.any(route => score(hand, route) == 3)
    for errand in hand { expect routes.any(route => errand.outcome(route) is :missed) }
  }
}

test "hands seldom repeat, even in the smallest town" {
  expect Set.of(List.filled_by(100, seed => deal(:village, u64(seed)))).size >= 98
}

// The village is where the dealer comes closest to running out of errands.
test "a hand is spread along the route, with an errand still open near the end" {
  routes = ["", "e", "ee", "eee", "eeee"].map(steps => route_of(:village, steps))
  for seed in 0..5_000 {
    hand = deal(:village, u64(seed))
    open = routes.map(route => hand.count(errand => errand.outcome(route) is :undecided))
    expect open[0] == 3 and open[2] > 0
    for i in 1..open.size { expect open[i - 1] - open[i] <= 1 }
  }
}
