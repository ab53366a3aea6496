// Turns the path of a pointer into a line of tiles.
import ./desert { gong_radius }
import ./layout { Layout, longest_gap }
import ./pace { is_sharp, spacing }
import ./spot { Heading, Spot, rounded, turn }
import ./tile { indexes }

// The line trails this far behind the pointer, which smooths out a shaky hand.
const leash = 28

// A stroke's first few tiles turn gently, so that a fork works whichever way it's pulled.
const eased_tiles = 5
const eased_turn = 36

// Where a tile won't fit, these swerves and gaps are tried in turn. That's how a line threads
// between the tiles of another, or slides past a rock.
const swerves = [0, 9, -9, 18, -18, 27, -27, widest_swerve, -widest_swerve]
const gaps = [spacing, 21, 15, 24, 12]
const widest_swerve = 36

// A pointer that comes this near one of the last few tiles is backing up. A loop has more tiles
// than this, so closing one isn't mistaken for that.
const retreat_reach = 16
const longest_retreat = 6

const pick_reach = 28

// The tile that a press is meant for.
pub fn pick(layout: Layout, pointer: Spot) -> Int? {
  in_reach(layout, pointer).min_by(index => miss(layout, index, pointer))
}

// The tile that a pull takes hold of. This doesn't favor the end of a line, which can't be pulled.
pub fn grasp(layout: Layout, pointer: Spot) -> Int? {
  in_reach(layout, pointer).min_by(index => pointer.squared_distance_to(layout.tiles[index].spot))
}

fn in_reach(layout: Layout, pointer: Spot) -> List<Int> {
  indexes(layout.tiles).filter(index => pointer.is_within(pick_reach, layout.tiles[index].spot))
}

// The tile that a drag goes on from, if it begins at `pointer` while `tip` is circled.
pub fn origin(layout: Layout, tip: Int, pointer: Spot) -> Int? {
  spec is_on_sand_or_gong = pick(layout, pointer) is none or layout.desert.has_gong_at(pointer)
  claim if is_on_sand_or_gong and has_unfinished_line(layout) {
    result is some(from)
      and (if layout.is_loose_end(tip) {
        from == tip
      } else {
        ends_newest_unfinished(layout, from)
      })
  } else {
    result == pick(layout, pointer)
  }

  picked = pick(layout, pointer)
  if picked is not none and not layout.desert.has_gong_at(pointer) { return picked }
  if layout.is_loose_end(tip) { return tip }
  newest_loose_end(layout) else return picked
}

// The tile that a gong's key goes on or forks from, while `tip` is circled.
pub fn key_origin(layout: Layout, tip: Int) -> Int {
  claim if layout.tiles[tip].gong is not none and has_unfinished_line(layout) {
    ends_newest_unfinished(layout, result)
  } else {
    result == tip
  }

  if layout.tiles[tip].gong is none { tip } else { newest_loose_end(layout) else tip }
}

// A line keeps its age when it's carried on, so this needn't be the loose end that was laid last.
fn newest_loose_end(layout: Layout) -> Int? {
  indexes(layout.tiles)
    .filter(index => layout.is_loose_end(index))
    .max_by(index => layout.tiles[index].line)
}

spec fn has_unfinished_line(layout: Layout) -> Bool {
  any index in 0..layout.tiles.size { layout.is_loose_end(index) }
}

spec fn ends_newest_unfinished(layout: Layout, end: Int) -> Bool {
  0 <= end < layout.tiles.size
    and layout.is_loose_end(end)
    and (every index, tile in layout.tiles {
      if layout.is_loose_end(index) { tile.line <= layout.tiles[end].line }
    })
}

// How far the pointer is from a tile. The end of a line counts as a little nearer, since someone
// who only just missed it would otherwise fork the line, or shorten it.
fn miss(layout: Layout, index: Int, pointer: Spot) -> Int {
  distance = rounded(pointer.distance_to(layout.tiles[index].spot))
  if layout.is_end(index) { distance - 8 } else { distance }
}

// `tip` is the tile that the next one will follow.
pub data Stroke { tip: Int, laid: Int = 0 }

// Lays tiles toward the pointer, or picks them up if it has come back along the line.
pub fn Stroke.follow(edit self, edit layout: Layout, pointer: Spot) {
  if layout.desert.has_gong_at(pointer) or not @retreat(edit layout, pointer) {
    @advance(edit layout, pointer)
  }
}

pub fn Stroke.advance(edit self, edit layout: Layout, pointer: Spot) {
  gong = layout.desert.gongs.first_where(gong => pointer.is_within(gong_radius + 6, gong.spot))
  target = gong?.spot else pointer
  while not layout.tiles[@tip].spot.is_within(leash, target) {
    if not @step(edit layout, @heading_for(layout, target)) { return }
  }
}

fn Stroke.heading_for(self, layout: Layout, target: Spot) -> Heading {
  tip = layout.tiles[@tip]
  wanted = tip.spot.heading_to(target)
  if @laid >= eased_tiles { return wanted }
  tip.heading + turn(tip.heading, wanted).clamp(-eased_turn, eased_turn)
}

// Stands one tile, as nearly in this direction as there's room for. It returns false if it can't.
pub fn Stroke.step(edit self, edit layout: Layout, heading: Heading) -> Bool {
  from = layout.tiles[@tip].spot
  for swerve in swerves {
    for gap in gaps {
      if @stand_at(edit layout, from.moved(heading + swerve, gap), heading) { return true }
    }
  }

  // A fork on the inside of a curve may have room at just a spot or two, which those can miss.
  for spot in spots_toward(from, heading) {
    if @stand_at(edit layout, spot, heading) { return true }
  }

  false
}

fn Stroke.stand_at(edit self, edit layout: Layout, spot: Spot, meant: Heading) -> Bool {
  tip = layout.tiles[@tip]

  // A swerve mustn't spoil a line that was drawn well.
  is_spoiled = is_sharp(tip.heading, tip.spot.heading_to(spot)) and not is_sharp(tip.heading, meant)
  if is_spoiled or not layout.stand(@tip, spot) { return false }
  @tip = layout.newest()
  @laid += 1
  true
}

// Every spot that a tile could swerve to, with the straightest first.
fn spots_toward(from: Spot, heading: Heading) -> List<Spot> {
  var spots = List<(Int, Spot)>()
  for x in from.x - longest_gap..=from.x + longest_gap {
    for y in from.y - longest_gap..=from.y + longest_gap {
      spot = Spot { x, y }
      if not spot.is_within(longest_gap, from) { continue }
      swerve = turn(heading, from.heading_to(spot)).abs()
      if swerve <= widest_swerve { spots.push((swerve, spot)) }
    }
  }

  spots.sorted().map(((_, spot)) => spot)
}

// This stops at a fork, so that backing up never takes another line with it.
fn Stroke.retreat(edit self, edit layout: Layout, pointer: Spot) -> Bool {
  var nearest = min(miss(layout, @tip, pointer), retreat_reach)
  var first_lifted: Int? = none, index = @tip
  for _ in 0..longest_retreat {
    pusher = layout.tiles[index].pusher else break
    followers = layout.tiles.count(tile => tile.pusher == index)
    if followers > (if index == @tip { 0 } else { 1 }) { break }
    if miss(layout, pusher, pointer) < nearest {
      nearest = miss(layout, pusher, pointer)
      first_lifted = index
    }

    index = pusher
  }

  @lift_from(edit layout, first_lifted else return false)
  true
}

fn Stroke.lift_from(edit self, edit layout: Layout, index: Int) {
  boxed_before = layout.boxed
  @tip = layout.tiles[index].pusher else panic("the first tile is never lifted")
  layout.lift(index)
  @laid = max(@laid - (layout.boxed - boxed_before), 0)
}
