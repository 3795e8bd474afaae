// Draws a town and its parade.
import icons { Icon }
import ../../share/grid { Grid, House }
import ../../share/route { Route }
import ./landmarks { Landmark }

// The length of a block, and the width of the margin around the town, in the drawing's units.
const block = 100
const margin = 26

fn width_of(grid: Grid) -> Int { grid.columns * block + 2 * margin }
fn height_of(grid: Grid) -> Int { grid.rows * block + 2 * margin }

pub view TownMap(route: Route) {
  live grid = route.grid

  <div class="town-map" style.--shape={F64(width_of(@grid)) / F64(height_of(@grid))}>
    <svg
      viewBox="{-margin} {-margin} {width_of(@grid)} {height_of(@grid)}"
      role="group"
      aria-label="Map of the town"
    >
      <Streets grid={@grid}/>
      for house in @grid.houses() key (house.column, house.row) { <Lot house={house}/> }
      <Procession route={route}/>
    </svg>
  </div>
}

// A hedge covers the boundary, so that only the streets which the parade may use are left showing.
view Streets(grid: Grid) {
  (width, height) = (grid.columns * block, grid.rows * block)

  <rect
    class="countryside"
    x={-margin}
    y={-margin}
    width={width_of(grid)}
    height={height_of(grid)}
    rx="22"
  />
  <rect class="streets" width={width} height={height} rx="10"/>
  <rect class="gate" x={-margin} y={grid.gate().y * block - 12} width={margin + 10} height="24"/>
  for y in 1..grid.rows {
    <g class="finish" transform="translate({width - 9} {y * block - 12})">
      <rect width="24" height="24"/>
      <path d="M0 0h8v24H0zM16 0h8v24h-8zM0 8h24v8H0z"/>
    </g>
  }
}

view Lot(house: House) {
  landmark = Landmark.at(house)

  <g class="lot" transform="translate({house.column * block} {house.row * block})">
    <rect class="lawn" x="10" y="10" width="80" height="80" rx="10"/>
    <rect class="walls" x="30" y="37" width="40" height="32" rx="2"/>
    <g class="roof roof-{(house.column + 2 * house.row) % 5}">
      match Int(landmark) % 3 {
        0 => <path d="M26 38L50 18L74 38z"/>
        1 => <path d="M26 38L35 23H58V18H63V23H65L74 38z"/>
        else => <path d="M27 38L32 26L50 19L68 26L73 38z"/>
      }
    </g>
    <svg class="sign" x="39" y="44" width="22" height="22">
      <Icon name={landmark.sign} width="22" height="22"/>
    </svg>
    <text x="50" y="84">{landmark.label}</text>
  </g>
}

view Procession(route: Route) {
  points = route.corners.map(corner => "{corner.x * block},{corner.y * block}").join(" ")
  head = route.head()

  <polyline class="route" points="{-margin + 8},{route.grid.gate().y * block} {points}"/>
  <polyline class="band" points={points}/>
  <g class="drummer" style.translate="{head.x * block}px {head.y * block}px">
    <circle r="20"/>
    <svg x="-12" y="-12" width="24" height="24">
      <Icon name={icons.drum} width="24" height="24"/>
    </svg>
  </g>
}
