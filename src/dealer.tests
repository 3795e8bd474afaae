import ../share/errand { score }
import ../share/route { endings }

test "a hand names six of the town's houses, and has both kinds of errand" (grid: Grid, seed: u64) {
  hand = deal(grid, seed)
  expect grid.houses().count(house => hand.any(errand => errand.names(house))) == 6
  expect Wish.all.all(wish => hand.any(errand => errand.wish == wish))
}

test "all of a hand can come true at once, and each errand can be missed" {
  grid = each(Grid.village, Grid.borough)
  routes = endings(Route(grid))
  for seed in 0..200 {
    hand = deal(grid, u64(seed))
    expect routes.any(route => score(hand, route) == 3)
    for errand in hand { expect routes.any(route => errand.outcome(route) is :missed) }
  }
}

test "hands seldom repeat, even in the smallest town" {
  expect Set.of(List.filled_by(100, seed => deal(:village, u64(seed)))).size >= 98
}
