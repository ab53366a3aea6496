// Finds places for labels where they hide as little as they can. All of it is in the picture's
// units, after any turn of the desert.
import ../rules/spot { Spot }

// How far a label's edge may be from what it's about. The nearest clears a gong's frame.
const distances = [44, 70]

// Above is best, and then below, the sides and the corners.
const directions = [(0, -1), (0, 1), (1, 0), (-1, 0), (1, -1), (-1, -1), (1, 1), (-1, 1)]

pub data Patch { middle: Spot, half_width: Int, half_height: Int }

fn Patch.overlap(self, other: Patch) -> Int {
  shared(@middle.x, @half_width, other.middle.x, other.half_width)
    * shared(@middle.y, @half_height, other.middle.y, other.half_height)
}

fn shared(middle: Int, half: Int, other_middle: Int, other_half: Int) -> Int {
  max(
    min(middle + half, other_middle + other_half) - max(middle - half, other_middle - other_half),
    0,
  )
}

// Each label comes in centered on what it's about. The result is where their middles go, inside the
// picture, and as clear as can be of each other and of what's `taken`.
pub fn arrange(labels: [Patch], take taken: List<Patch>, width: Int, height: Int) -> List<Spot> {
  var middles = List<Spot>()
  for label in labels {
    choices = distances.flat_map(distance => label.around(distance, width, height))
    best = choices.min_by(choice => taken.sum(other => choice.overlap(other)))
      else panic("there's always a choice")
    middles.push(best.middle)
    taken.push(best)
  }

  middles
}

fn Patch.around(self, distance: Int, width: Int, height: Int) -> List<Patch> {
  directions.map(((east, south)) => {
    // At a corner, one end of the label is still straight above or below what it's about.
    x = @middle.x + east * (@half_width + (if south == 0 { distance } else { -@half_height }))
    y = @middle.y + south * (@half_height + distance)
    middle = Spot {
      x: x.clamp(@half_width, width - @half_width),
      y: y.clamp(@half_height, height - @half_height),
    }

    Patch { ..self, middle }
  })
}
