import ../drawing/solid { Solid, tilt_after }
import ../rules/tally { has_fallen }
import ../rules/tile { Tile, indexes }
import ../state/camera
import ../state/game
import ../state/outcome
import ../state/playback

// Lines take these colors in order of age.
const colors: List<Literal> = ["#1f4aa8", "#0b7d74", "#b3203f", "#5d2f96", "#2b2733", "#3f7a1c"]

// Where the pips go for each number, on a grid of three by three that's read like a page.
const pip_cells: List<List<Int>> = [
  [4],
  [0, 8],
  [0, 4, 8],
  [0, 2, 6, 8],
  [0, 2, 4, 6, 8],
  [0, 2, 3, 5, 6, 8],
]

fn pips(number: Int, top: F64) -> Text {
  cells = pip_cells[number % pip_cells.size]
  cells.map(cell => "M {0.25 * F64(1 + cell % 3)} {top + 0.25 * F64(1 + cell / 3)} h 0").join(" ")
}

pub view Dominoes() {
  live tiles = game.layout.tiles
  live are_down = outcome.run.fates.map(fate => has_fallen(fate, playback.now))
  live tilts = outcome.run.fates.map(fate => if fate is :falls(time) {
    tilt_after(playback.now - time)
  } else {
    0.0
  })

  // A fallen tile lies on the one that it pushed, and a standing tile hides those behind it.
  live bottom_first =
    indexes(@tiles).sorted_by(i => if @are_down[i] { -i } else { camera.show(@tiles[i].spot).y })

  <g class="shadows">
    for i, tile in @tiles key i { <Shadow tile={tile} tilt={@tilts[i]}/> }
  </g>
  for i in @bottom_first {
    <Domino tile={@tiles[i]} tilt={@tilts[i]} is_down={@are_down[i]}/>
  }
}

view Domino(tile: Tile, tilt: F64, is_down: Bool) {
  live solid = Solid { heading: camera.show_heading(tile.heading), tilt }

  <g
    class="domino"
    class.fallen={is_down}
    transform={camera.standing_at(tile.spot)}
    style.color={colors[tile.line % colors.size]}
  >
    <path class="side" d={@solid.side()}/>
    <g transform={@solid.face()}>
      <rect class="face" width="1" height="2"/>
      <path class="divider" d="M 0.15 1 H 0.85"/>
      <path
        class="pips"
        d={pips(tile.spot.x + tile.spot.y / 5, 0.0) + pips(tile.spot.y + tile.spot.x / 5, 1.0)}
      />
    </g>
    <path class="top" d={@solid.end()}/>
  </g>
}

view Shadow(tile: Tile, tilt: F64) {
  <path
    transform={camera.standing_at(tile.spot)}
    d={Solid { heading: camera.show_heading(tile.heading), tilt }.shadow()}
  />
}
