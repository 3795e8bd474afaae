// The parade's route, and the two sides that it cuts a town into.
import ./grid { Corner, Grid, House }

pub type Direction = north | east | south
pub type Side = north | south

// Why a route can't go in some direction.
pub table Obstacle | message: Str {
  ended            | "The parade has already reached the eastern edge."
  boundary         | "The parade has to stay off the town's boundary."
  used_corner      | "The parade has already passed that corner."
}

// Every route obeys the rules, whether it was built here or read from a disk or a request.
pub data Route { grid: Grid, corners: List<Corner> } where is_legal(grid, corners)

fn is_legal(grid: Grid, corners: [Corner]) -> Bool {
  corners.first() == grid.gate()
    and corners.all(corner => 0 <= corner.x <= grid.columns and 0 < corner.y < grid.rows)
    and every i in 1..corners.size { is_inner_block(grid, corners[i - 1], corners[i]) }
    and every i in 0..corners.size {
      every j in 0..i { corners[i] != corners[j] }
    }
}

// Whether `to` is one block east of `from`, or one north or south on a street inside the town.
fn is_inner_block(grid: Grid, from: Corner, to: Corner) -> Bool {
  if from.y == to.y { return to.x == from.x + 1 }
  to.x == from.x and 0 < to.x < grid.columns and (to.y - from.y).abs() == 1
}

// The only way in from the gate is east, so a new route has already gone that block.
pub fn Route.new(grid: Grid) -> Route {
  claim never panics

  gate = grid.gate()
  Route { grid, corners: [gate, Corner { x: 1, y: gate.y }] }
}

// The corner where the parade is now.
pub fn Route.head(self) -> Corner { @corners[@corners.size - 1] }

pub fn Route.has_ended(self) -> Bool { @head().x == @grid.columns }

pub fn Route.corner_to(self, direction: Direction) -> Corner {
  Corner { x, y } = @head()
  match direction {
    :north => Corner { x, y: y - 1 }
    :east => Corner { x: x + 1, y }
    :south => Corner { x, y: y + 1 }
  }
}

pub fn Route.obstacle(self, direction: Direction) -> Obstacle? {
  // The parade is never stuck, since it can always go east until it has ended.
  claim if direction is :east { (result is none) == (@head().x < @grid.columns) }

  // A block is only refused if it breaks a rule. `extended` shows that none of the others does.
  claim (result is none) == @may_go(direction)

  proof never_goes_west(self, @corners.size)
  if @has_ended() { return :ended }
  next = @corner_to(direction)
  if next.x == 0 or next.y == 0 or next.y == @grid.rows { return :boundary }
  if @corners.has(next) { return :used_corner }
  none
}

pub fn Route.extended(take self, direction: Direction) -> Route {
  require @obstacle(direction) is none

  // Building an illegal route would panic, so this says that `obstacle` misses nothing.
  claim never panics
  claim result.grid == old @grid
  claim result.corners == old @corners + [one_block_from(old @head(), direction)]

  next = @corner_to(direction)
  Route { grid: @grid, corners: @corners + [next] }
}

// Returns none for as long as the parade could still pass on either side of the house.
pub fn Route.side_of(self, house: House) -> Side? {
  claim if @has_ended() and @grid.has(house) { result is not none }

  (northmost, southmost) = @streets_through(house.column)
  if house.row < northmost { return :north }
  if house.row >= southmost { return :south }
  none
}

// The halves are only colored at the end, so this is none until then.
pub fn Route.final_side_of(self, house: House) -> Side? {
  if @has_ended() { @side_of(house) } else { none }
}

// The range of east-west streets by which the parade may yet cross a column of houses. Once it has
// crossed, that's just the street that it took.
fn Route.streets_through(self, column: Int) -> (Int, Int) {
  if @corners.first_where(corner => corner.x > column) is some(beyond) {
    return (beyond.y, beyond.y)
  }

  head = @head()
  is_here = head.x == column
  northmost = if is_here and @obstacle(:north) is not none { head.y } else { 1 }
  southmost = if is_here and @obstacle(:south) is not none { head.y } else { @grid.rows - 1 }
  (northmost, southmost)
}

// ## Proofs

pub spec fn one_block_from(corner: Corner, direction: Direction) -> Corner {
  match direction {
    :north => Corner { ..corner, y: corner.y - 1 }
    :east => Corner { ..corner, x: corner.x + 1 }
    :south => Corner { ..corner, y: corner.y + 1 }
  }
}

// The parade hasn't reached the eastern edge, and the next corner is a new one inside the town or
// on that edge.
pub spec fn Route.may_go(self, direction: Direction) -> Bool {
  next = one_block_from(@head(), direction)
  @head().x < @grid.columns and next.x > 0 and 0 < next.y < @grid.rows and not @corners.has(next)
}

spec fn Route.crosses(self, column: Int, block: Int) -> Bool {
  0 < block < @corners.size and @corners[block - 1].x == column and @corners[block].x == column + 1
}

// A route that has ended crosses a house's column just once, and the house is north or south as it
// lies from that block.
pub proof fn every_house_has_one_side(route: Route, house: House) {
  require route.has_ended() and route.grid.has(house)
  claim any block in 1..route.corners.size {
    route.crosses(house.column, block)
      and every other in 1..route.corners.size {
        other == block or not route.crosses(house.column, other)
      }
      and route.side_of(house)
        == if house.row < route.corners[block].y { Side.north } else { Side.south }
  }

  never_goes_west(route, route.corners.size)
}

proof fn never_goes_west(route: Route, count: Int) {
  require 0 <= count <= route.corners.size
  claim every later in 0..count {
    every earlier in 0..later { route.corners[earlier].x <= route.corners[later].x }
  }

  if count > 0 { never_goes_west(route, count - 1) }
}
