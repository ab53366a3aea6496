import ../drawing/solid { Solid }
import ../rules/tile { Tile }

// Lines take these colors in order of age.
const colors: List<Literal> = ["#1f4aa8", "#0b7d74", "#b3203f", "#5d2f96", "#2b2733", "#3f7a1c"]

// Where the pips go for each number, on a grid of three by three that's read like a page.
const pip_cells: List<List<Int>> = [
  [4],
  [0, 8],
  [0, 4, 8],
  [0, 2, 6, 8],
  [0, 2, 4, 6, 8],
  [0, 2, 3, 5, 6, 8],
]

fn pips(number: Int, top: F64) -> Text {
  cells = pip_cells[number % pip_cells.size]
  cells.map(cell => "M {0.25 * F64(1 + cell % 3)} {top + 0.25 * F64(1 + cell / 3)} h 0").join(" ")
}

pub view Domino(tile: Tile, tilt: F64) {
  live solid = Solid { heading: tile.heading, tilt }

  <g
    class="domino"
    class.fallen={tilt > 0.0}
    transform="translate({tile.spot.x} {tile.spot.y})"
    style.color={colors[tile.line % colors.size]}
  >
    <path class="side" d={@solid.side()}/>
    <g transform={@solid.face()}>
      <rect class="face" width="1" height="2"/>
      <path class="divider" d="M 0.15 1 H 0.85"/>
      <path
        class="pips"
        d={pips(tile.spot.x + tile.spot.y / 5, 0.0) + pips(tile.spot.y + tile.spot.x / 5, 1.0)}
      />
    </g>
    <path class="top" d={@solid.end()}/>
  </g>
}

pub view Shadow(tile: Tile, tilt: F64) {
  <path
    transform="translate({tile.spot.x} {tile.spot.y})"
    d={Solid { heading: tile.heading, tilt }.shadow()}
  />
}
