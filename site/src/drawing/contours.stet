// Outlines the parts of a grid of numbers that are above a level, by marching squares.

// The samples are `step` apart, row by row. Those round the rim count as low, so every outline
// closes. They begin two steps before the origin, which keeps the rim out of the picture.
pub type Grid { columns: Int, rows: Int, step: Int, samples: List<F64> }

pub fn Grid.new(width: Int, height: Int, step: Int, sample: fn(F64, F64) -> F64) -> Grid {
  (columns, rows) = (width / step + 5, height / step + 5)
  samples = List.filled_by(columns * rows, index => {
    (column, row) = (index % columns, index / columns)
    is_rim = column == 0 or row == 0 or column == columns - 1 or row == rows - 1
    if is_rim { -1e9 } else { sample(F64((column - 2) * step), F64((row - 2) * step)) }
  })

  Grid { columns, rows, step, samples }
}

// Two neighboring samples that an outline passes between.
data Edge { high: Int, low: Int }

// The outlines, as an SVG path.
pub fn Grid.outline(self, level: F64) -> Text {
  var links = @links(level), path = ""
  for start in links.keys() {
    if not links.has(start) { continue }
    var edge = start
    path.add("M")
    while links.swap_remove(edge) is some(next) {
      path.add(" {@point_on(edge, level)}")
      edge = next
    }

    path.add(" Z")
  }

  path
}

// For each edge by which an outline enters a square, the edge by which it leaves.
fn Grid.links(self, level: F64) -> Map<Edge, Edge> {
  is_high = @samples.map(sample => sample > level)
  var links = Map<Edge, Edge>()
  for top in 0..@samples.size - @columns - 1 {
    corners = [top, top + 1, top + 1 + @columns, top + @columns]
    for side in 0..4 {
      (high, low) = (corners[side], corners[(side + 1) % 4])
      if not is_high[high] or is_high[low] { continue }
      var exit = side + 2
      while not is_high[corners[exit % 4]] { exit += 1 }
      links[Edge { high, low }] = Edge { high: corners[exit % 4], low: corners[(exit - 1) % 4] }
    }
  }

  links
}

fn Grid.point_on(self, edge: Edge, level: F64) -> Text {
  share = (@samples[edge.high] - level) / (@samples[edge.high] - @samples[edge.low])
  x = @between(edge.high % @columns, edge.low % @columns, share)
  y = @between(edge.high / @columns, edge.low / @columns, share)
  "{x},{y}"
}

fn Grid.between(self, from: Int, to: Int, share: F64) -> F64 {
  ((F64(from - 2) + share * F64(to - from)) * F64(@step)).round_to(1)
}
