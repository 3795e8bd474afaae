// A small picture of a route, with a square for each house.
import ../../share/route { Route }

pub view Thumbnail(route: Route) {
  grid = route.grid

  <svg
    class="thumbnail"
    viewBox="-2 -2 {grid.columns * 10 + 4} {grid.rows * 10 + 4}"
    aria-hidden="true"
  >
    for i, house in grid.houses() key i {
      side = route.final_side_of(house)
      <rect
        class.north={side == :north}
        class.south={side == :south}
        x={house.column * 10 + 1}
        y={house.row * 10 + 1}
        width="8"
        height="8"
        rx="1.5"
      />
    }
    <polyline points={route.corners.map(corner => "{corner.x * 10},{corner.y * 10}").join(" ")}/>
  </svg>
}
