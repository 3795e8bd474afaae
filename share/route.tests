// Follows a string such as "nnee" from the start.
pub fn route_of(grid: Grid, steps: Str) -> Route {
  var route = Route(grid)
  for direction in directions(steps) { route = route.extended(direction) }
  route
}

pub fn directions(steps: Str) -> List<Direction> {
  steps.bytes.map(letter => {
    Direction.all.first_where(direction => direction.name[0] == letter) else panic("not n, e or s")
  })
}

// Every route that begins as `start` does, including unfinished ones and `start` itself.
pub fn continuations(start: Route) -> List<Route> {
  var routes: List<Route> = [start]
  for direction in Direction.all {
    if start.obstacle(direction) is none { routes.append(continuations(start.extended(direction))) }
  }

  routes
}

pub fn endings(start: Route) -> List<Route> {
  continuations(start).filter(route => route.has_ended())
}

test "a route can't turn back, touch the boundary or go on past the eastern edge" {
  expect route_of(:city, "n").obstacle(:south) == :used_corner
  expect route_of(:city, "s").obstacle(:north) == :used_corner
  expect route_of(:city, "nn").obstacle(:north) == :boundary
  expect route_of(:city, "ss").obstacle(:south) == :boundary
  expect route_of(:city, "nne").obstacle(:south) is none
  expect Direction.all.all(direction => route_of(:village, "eeee").obstacle(direction) == :ended)
}

test "each column after the first can be crossed by any inner street" {
  expect endings(Route(:village)).size == 3.pow(4)
  expect endings(Route(:borough)).size == 4.pow(5)
  expect endings(Route(:city)).size == 5.pow(6)
}

fn is_legal_in_village(points: [(Int, Int)]) -> Bool {
  is_legal(:village, points.map(((x, y)) => Corner { x, y }))
}

test "a list of corners that breaks a rule isn't a route" {
  expect is_legal_in_village([(0, 2), (1, 2), (1, 1), (2, 1)])
  expect not is_legal_in_village([])
  expect not is_legal_in_village([(1, 2), (2, 2)])
  expect not is_legal_in_village([(0, 2), (0, 1)])
  expect not is_legal_in_village([(0, 2), (2, 2)])
  expect not is_legal_in_village([(0, 2), (1, 1)])
  expect not is_legal_in_village([(0, 2), (1, 2), (1, 1), (0, 1)])
  expect not is_legal_in_village([(0, 2), (1, 2), (1, 1), (1, 2)])
  expect not is_legal_in_village([(0, 2), (1, 2), (1, 1), (1, 0)])
  expect not is_legal_in_village([(0, 2), (1, 2), (2, 2), (3, 2), (4, 2), (5, 2), (5, 1)])
}

// The houses that someone can walk to from `start` without crossing the parade.
fn reachable(route: Route, start: House) -> Set<House> {
  var found = Set<House>(), waiting: List<House> = [start]
  while waiting.pop() is some(house) {
    if found.has(house) { continue }
    found.add(house)
    waiting.extend(route.grid.houses().filter(other => can_step(route, house, other)))
  }

  found
}

fn can_step(route: Route, from: House, to: House) -> Bool {
  if (from.column - to.column).abs() + (from.row - to.row).abs() != 1 { return false }
  street = corners_of(from).filter(corner => corners_of(to).has(corner))
  every i in 1..route.corners.size {
    not (street.has(route.corners[i - 1]) and street.has(route.corners[i]))
  }
}

fn corners_of(house: House) -> List<Corner> {
  List.filled_by(4, i => Corner { x: house.column + i % 2, y: house.row + i / 2 })
}

test "a house's side is the edge of town that it can reach without crossing the parade" {
  set_time_limit(5m)
  grid = each(Grid.all)
  for route in endings(Route(grid)) {
    north = reachable(route, House { column: 0, row: 0 })
    south = reachable(route, House { column: 0, row: grid.rows - 1 })
    for house in grid.houses() {
      expect north.has(house) != south.has(house)
      expect route.side_of(house) == if north.has(house) { Side.north } else { Side.south }
    }
  }
}

test "partway through, a house has a side just when every ending agrees on it" {
  set_time_limit(5m)
  grid = each(Grid.all)
  for route in continuations(Route(grid)) {
    possible = endings(route)
    for house in grid.houses() {
      side = possible[0].side_of(house)
      is_certain = possible.all(ending => ending.side_of(house) == side)
      expect route.side_of(house) == if is_certain { side } else { none }
    }
  }
}
