// Places and directions on the sand. They're whole numbers, so that a saved run plays back exactly.

// The x axis points east, and the y axis south.
pub data Spot { x: Int, y: Int }
Spot is Ordered

// A direction, in degrees clockwise from east.
pub type Heading = Int

pub fn rounded(number: F64) -> Int { number.round().to_int_clamped() }

pub fn Spot.distance_to(self, other: Spot) -> F64 { F64(@squared_distance_to(other)).sqrt() }

pub fn Spot.squared_distance_to(self, other: Spot) -> Int {
  (other.x - @x) * (other.x - @x) + (other.y - @y) * (other.y - @y)
}

pub fn Spot.is_within(self, distance: Int, other: Spot) -> Bool {
  @squared_distance_to(other) <= distance * distance
}

pub fn Spot.heading_to(self, other: Spot) -> Heading {
  rounded(F64(other.y - @y).atan2(F64(other.x - @x)).to_degrees())
}

pub fn Spot.moved(self, heading: Heading, distance: Int) -> Spot {
  angle = F64(heading).to_radians()
  Spot {
    x: @x + rounded(F64(distance) * angle.cos()),
    y: @y + rounded(F64(distance) * angle.sin()),
  }
}

// The shorter way round from one heading to another. A turn to the right is positive.
pub fn turn(from: Heading, to: Heading) -> Int {
  claim -180 <= result < 180
  claim (from + result - to).floor_mod(360) == 0

  // Each is reduced first, so that no two headings can overflow.
  (to % 360 - from % 360 + 180).floor_mod(360) - 180
}

// The stretch of sand between a tile and the next one.
pub data Gap { from: Spot, to: Spot }

// A spot that's exactly in line counts as being on the left. So a line that passes right through
// the middle of a tile crosses just one of the two gaps beside it.
fn Gap.has_on_right(self, spot: Spot) -> Bool {
  (@to.x - @from.x) * (spot.y - @from.y) > (@to.y - @from.y) * (spot.x - @from.x)
}

fn Gap.separates_ends_of(self, other: Gap) -> Bool {
  @has_on_right(other.from) != @has_on_right(other.to)
}

fn Gap.joins(self, other: Gap) -> Bool {
  @from == other.from or @from == other.to or @to == other.from or @to == other.to
}

fn Gap.passes_through(self, spot: Spot) -> Bool {
  (@to.x - @from.x) * (spot.y - @from.y) == (@to.y - @from.y) * (spot.x - @from.x)
    and (@from < spot < @to or @to < spot < @from)
}

// Whether this goes the same way as `other`, exactly in line, and overlaps it from behind.
fn Gap.runs_into(self, other: Gap) -> Bool {
  @passes_through(other.from) and other.passes_through(@to)
}

// Gaps that share a tile, as they do along a line and at a fork, don't cross.
pub fn Gap.crosses(self, other: Gap) -> Bool {
  // Each counts as being on the other's left, at opposite ends of the overlap, so they change
  // sides.
  if @runs_into(other) or other.runs_into(self) { return true }
  @separates_ends_of(other) and other.separates_ends_of(self) and not @joins(other)
}
