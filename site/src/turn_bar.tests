import ../../share/errand { errand_of }
import ../../share/route { route_of }

test "a move's stakes are the errands that it would decide" {
  errands = [
    errand_of(:apart, (1, 1), (1, 2)),
    errand_of(:together, (1, 2), (2, 2)),
    errand_of(:apart, (2, 0), (2, 1)),
  ]

  route = route_of(:village, "e")
  expect stakes(route, :north, errands) == "wins B, wins C"
  expect stakes(route, :east, errands) == "wins B, loses C"
  expect stakes(route, :south, errands) == "loses B, loses C"
  expect stakes(route_of(:village, "ee"), :east, errands) == ""
}
