// The outlines that the dunes are painted with, from the same heights that set a wave's pace.
import ../rules/desert { height, width }
import ../rules/dunes { Dunes }
import ./contours { Grid }

const step = 8
const levels = [0.8, 2.0, 4.0, 6.5, 9.5, 13.0, 17.0, 21.0, 25.0, 30.0, 35.0, 40.0]

// Each is an SVG path. A terrace is all the sand above some height, and `lee` is the shaded side of
// every dune.
pub data Relief { terraces: List<Text>, lee: Text }

pub fn Relief.new(dunes: Dunes) -> Relief {
  heights = Grid(width, height, step, (x, y) => dunes.height_at(x, y))
  Relief {
    terraces: levels.map(level => heights.outline(level)),
    lee: Grid(width, height, step, (x, y) => dunes.shelter_at(x, y)).outline(0.0),
  }
}
