// Draws a town and its parade.
import icons { Icon }
import ../../share/errand { Errand }
import ../../share/grid { Grid, House }
import ../../share/route { Direction, Route, Side }
import ./errand_list { icon_of, letter_of }
import ./landmarks { Landmark }
import ./turn_bar { arrow_of }

// The length of a block, and the width of the margin around the town, in the drawing's units.
const block = 100
const margin = 26

fn width_of(grid: Grid) -> Int { grid.columns * block + 2 * margin }
fn height_of(grid: Grid) -> Int { grid.rows * block + 2 * margin }

pub view TownMap(
  route: Route,
  errands: List<Errand> = [],
  may_steer: Bool = false,
  on.steer: Direction,
) {
  live grid = route.grid

  <div class="town-map" style.--shape={F64(width_of(@grid)) / F64(height_of(@grid))}>
    <svg
      viewBox="{-margin} {-margin} {width_of(@grid)} {height_of(@grid)}"
      role="group"
      aria-label="Map of the town"
    >
      <Streets grid={@grid}/>
      for house in @grid.houses() key (house.column, house.row) {
        <Lot house={house} side={route.final_side_of(house)}/>
      }
      for i, errand in errands key i {
        <ErrandMark position={i} errand={errand} house={errand.first}/>
        <ErrandMark position={i} errand={errand} house={errand.second}/>
      }
      <Procession route={route}/>
      for direction in Direction.all if may_steer and route.obstacle(direction) is none {
        <Signpost route={route} direction={direction} on.click={on.steer(direction)}/>
      }
    </svg>
  </div>
}

// A hedge covers the boundary, so that only the streets which the parade may use are left showing.
view Streets(grid: Grid) {
  (width, height) = (grid.columns * block, grid.rows * block)

  <rect
    class="countryside"
    x={-margin}
    y={-margin}
    width={width_of(grid)}
    height={height_of(grid)}
    rx="22"
  />
  <rect class="streets" width={width} height={height} rx="10"/>
  <rect class="gate" x={-margin} y={grid.gate().y * block - 12} width={margin + 10} height="24"/>
  for y in 1..grid.rows {
    <g class="finish" transform="translate({width - 9} {y * block - 12})">
      <rect width="24" height="24"/>
      <path d="M0 0h8v24H0zM16 0h8v24h-8zM0 8h24v8H0z"/>
    </g>
  }
}

view Lot(house: House, side: Side?) {
  landmark = Landmark.at(house)

  <g
    class="lot"
    class.north={side == :north}
    class.south={side == :south}
    style.--column={house.column}
    transform="translate({house.column * block} {house.row * block})"
  >
    <rect class="lawn" x="10" y="10" width="80" height="80" rx="10"/>
    <rect class="walls" x="30" y="37" width="40" height="32" rx="2"/>
    <g class="roof roof-{(house.column + 2 * house.row) % 5}">
      match Int(landmark) % 3 {
        0 => <path d="M26 38L50 18L74 38z"/>
        1 => <path d="M26 38L35 23H58V18H63V23H65L74 38z"/>
        else => <path d="M27 38L32 26L50 19L68 26L73 38z"/>
      }
    </g>
    <g class="sign"><MapIcon drawing={landmark.sign} x={50} y={55} size={22}/></g>
    <text x="50" y="82">{landmark.label}</text>
  </g>
}

view ErrandMark(position: Int, errand: Errand, house: House) {
  <g
    class="mark errand-{position}"
    transform="translate({house.column * block} {house.row * block})"
  >
    <rect class="ring" x="12" y="12" width="76" height="76" rx="9"/>
    <rect x="31" y="8" width="38" height="21" rx="10"/>
    <text x="42" y="24">{letter_of(position)}</text>
    <MapIcon drawing={icon_of(errand.wish)} x={57} y={19} size={14}/>
  </g>
}

view Procession(route: Route) {
  points = route.corners.map(corner => "{corner.x * block},{corner.y * block}").join(" ")
  head = route.head()

  <polyline class="route" points="{-margin + 8},{route.grid.gate().y * block} {points}"/>

  // The key restarts the band's animation at each new block.
  <polyline class="band" points={points} key={route.corners.size}/>
  <g class="drummer" style.translate="{head.x * block}px {head.y * block}px">
    <circle r="20"/>
    <MapIcon drawing={icons.drum}/>
  </g>
}

// This is only for a pointer. The turn bar has a real button for the same move.
view Signpost(route: Route, direction: Direction, ...g) {
  corner = route.corner_to(direction)
  <g
    class="signpost to-{direction.name}"
    role="presentation"
    transform="translate({corner.x * block} {corner.y * block})"
    ...
  >
    <circle r="18"/>
    <MapIcon drawing={arrow_of(direction)}/>
  </g>
}

// Draws an icon with its center at (x, y).
view MapIcon(drawing: icons.Drawing, x: Int = 0, y: Int = 0, size: Int = 24) {
  <svg x={x - size / 2} y={y - size / 2} width={size} height={size}>
    <Icon name={drawing} width={size} height={size}/>
  </svg>
}
