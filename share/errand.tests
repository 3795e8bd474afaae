import ./route { route_of }

// Each house is given as its column and row.
pub fn errand_of(wish: Wish, first: (Int, Int), second: (Int, Int)) -> Errand {
  Errand {
    first: House { column: first.0, row: first.1 },
    second: House { column: second.0, row: second.1 },
    wish,
  }
}

test "an errand is decided once both of its houses have a side" {
  errand = errand_of(:together, (1, 1), (2, 1))
  expect errand.outcome(route_of(:village, "e")) == :undecided
  expect errand.outcome(route_of(:village, "ee")) == :came_true
  expect errand.outcome(route_of(:village, "en")) == :missed
}

test "a hand scores a point for each errand that came true" {
  hand = [
    errand_of(:together, (1, 1), (1, 2)),
    errand_of(:apart, (2, 2), (2, 3)),
    errand_of(:apart, (3, 1), (4, 1)),
  ]

  expect score(hand, route_of(:village, "eeee")) == 0
  expect score(hand, route_of(:village, "neeee")) == 1
  expect score(hand, route_of(:village, "seeee")) == 2
  expect score(hand, route_of(:village, "seeenne")) == 3
}
