// A tile as a solid block, seen from above and a little to the south-west.
import ../rules/desert { tile_height }
import ../rules/pace { Millis }
import ../rules/spot { Heading }

const length = F64(tile_height)
const half_width = 6.0
const thickness = 4.0

// How far across and down the picture a point moves for each unit of its height.
data Slant { x: F64, y: F64 }

const viewpoint = Slant { x: 0.2, y: -0.56 }
const sun = Slant { x: 0.62, y: 0.4 }

// How much of a slant may lie along a line. With more, standing tiles run together and look fallen.
const longest_lean = 0.33

// A fallen tile leans on the next one, so it never lies quite flat.
const resting_degrees = 80.0
const fall_duration = 170.0

// How far a tile has tipped, this long after it was struck. It gathers speed as it goes.
pub fn tilt_after(time: Millis) -> F64 {
  progress = (F64(time) / fall_duration).clamp(0.0, 1.0)
  resting_degrees * progress * (0.6 + 0.4 * progress)
}

pub data Solid { heading: Heading, tilt: F64 }

// A point on a tile, measured up from its foot, back from its front, and right from its middle.
data Corner { up: F64, back: F64, right: F64 }

// The viewpoint, raised as far as it takes to see the sand between this tile and its neighbors.
fn Solid.eye(self) -> Slant {
  angle = F64(@heading).to_radians()
  along = viewpoint.x * angle.cos() + viewpoint.y * angle.sin()
  share = longest_lean / max(along.abs(), longest_lean)
  Slant { x: share * viewpoint.x, y: share * viewpoint.y }
}

fn Solid.project(self, corner: Corner, slant: Slant) -> (F64, F64) {
  (lean, angle) = (@tilt.to_radians(), F64(@heading).to_radians())
  ahead = thickness / 2.0 + corner.up * lean.sin() - corner.back * lean.cos()
  above = corner.up * lean.cos() + corner.back * lean.sin()
  x = ahead * angle.cos() - corner.right * angle.sin() + above * slant.x
  y = ahead * angle.sin() + corner.right * angle.cos() + above * slant.y
  (x.round_to(2), y.round_to(2))
}

// The corner where the three faces that show come together.
fn Solid.nearest_corner(self) -> Corner {
  (lean, angle) = (@tilt.to_radians(), F64(@heading).to_radians())
  eye = @eye()
  eye_ahead = -eye.x * angle.cos() - eye.y * angle.sin()
  eye_right = eye.x * angle.sin() - eye.y * angle.cos()
  Corner {
    up: if eye_ahead * lean.sin() + lean.cos() > 0.0 { length } else { 0.0 },
    back: if lean.sin() > eye_ahead * lean.cos() { thickness } else { 0.0 },
    right: half_width.copysign(eye_right),
  }
}

fn Solid.outline(self, corners: [Corner], slant: Slant) -> Text {
  points = corners.map(corner => @project(corner, slant)).map(((x, y)) => "{x},{y}")
  "M {points.join(" ")} Z"
}

pub fn Solid.end(self) -> Text {
  up = @nearest_corner().up
  around = [
    (0.0, -half_width),
    (0.0, half_width),
    (thickness, half_width),
    (thickness, -half_width),
  ]
  @outline(around.map(((back, right)) => Corner { up, back, right }), @eye())
}

pub fn Solid.side(self) -> Text {
  right = @nearest_corner().right
  around = [(0.0, 0.0), (length, 0.0), (length, thickness), (0.0, thickness)]
  @outline(around.map(((up, back)) => Corner { up, back, right }), @eye())
}

pub fn Solid.shadow(self) -> Text {
  around = [(0.0, -half_width), (length, -half_width), (length, half_width), (0.0, half_width)]
  @outline(around.map(((up, right)) => Corner { up, back: thickness / 2.0, right }), sun)
}

// An SVG transform that fits a drawing, 1 wide and 2 tall, onto the broad face that shows.
pub fn Solid.face(self) -> Text {
  back = @nearest_corner().back
  (x, y) = @project(Corner { up: 0.0, back, right: -half_width }, @eye())
  (right_x, right_y) = @project(Corner { up: 0.0, back, right: half_width }, @eye())
  (up_x, up_y) = @project(Corner { up: length / 2.0, back, right: -half_width }, @eye())
  terms = [right_x - x, right_y - y, up_x - x, up_y - y, x, y]
  "matrix({terms.map(term => "{term.round_to(2)}").join(" ")})"
}
