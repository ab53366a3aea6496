// Pulls a stretch like a string, so that it passes through the pointer.
import ./curve { Curve, Pose }
import ./draft { Shape }
import ./layout { Layout, clearance }
import ./pace { is_sharp, spacing }
import ./passage { Passage }
import ./splice { spliced }
import ./spot { Heading, Spot, rounded, turn }
import ./stretch { Fixture, Stretch, fixture_at }
import ./tile { is_after_sharp_bend }

// Why a tile can't be pulled, or can't follow the pointer.
pub type Snag = fixed(Fixture) | too_few_tiles | too_tight | no_room

// A short pull keeps the stretch's own wandering, so it changes the timing only a little. By this
// distance, that has all been pulled out.
const taut_distance = 120.0

// When the box runs out, tiles spread this far apart before the stretch stops following.
const widest_spacing = 19

// A curve meets a pin this far inside the headings that suit it, since its tiles are a little off.
const heading_margin = 8

// A kind of curve. It keeps this `share` of the old shape, from 0 to 1. If it `pivots`, it turns
// toward the pointer at each pin, and `twist` turns it at the pointer. `extra` tiles ease its
// bends.
data Style {
  share: F64 = 0.0,
  pivots: Bool = true,
  slack: F64 = 1.0,
  twist: Int = 0,
  extra: Int = 0,
}

// These are tried in turn, if the old shape won't do.
const fresh_styles: List<Style> = [
  Style { pivots: false },
  Style {},
  Style { slack: 0.6 },
  Style { slack: 1.4 },
  Style { extra: 1 },
  Style { twist: -30 },
  Style { twist: 30 },
]

// Each shape is made from `before`, so it doesn't depend on the way that the pointer came.
pub type Pull { pub readonly before: Layout, held: Int, stretch: Stretch, passage: Passage }

pub fn Pull.new(before: Layout, held: Int) -> Pull {
  if fixture_at(before, held) is some(fixture) { fail Snag.fixed(fixture) }
  pulled = Stretch.around(before, held)
  Pull { before, held, stretch: pulled, passage: Passage(before, pulled) }
}

pub fn Pull.pins(self) -> List<Spot> { [@spot_of(@stretch.from), @spot_of(@stretch.to)] }

pub fn Pull.at_rest(self) -> Shape { Shape { layout: @before, tip: @held } }

// The tip is the stretch's tile that's nearest the pointer.
pub fn Pull.shape_through(self, pointer: Spot) -> Shape {
  if not @before.desert.has_sand_at(pointer) { fail Snag.no_room }
  plans = @plans(pointer)
  for plan in plans {
    if plan.targets.size > @tiles_at_hand() { continue }
    spots = @passage.thread(plan.targets, plan.held) else continue
    layout = spliced(@before, @stretch.from, @stretch.to, spots) else continue
    nearest = spots.min_by(spot => spot.squared_distance_to(pointer))
    tip = layout.tiles.find_where(tile => tile.spot == nearest) else panic("a new tile is missing")
    return Shape { layout, tip }
  }

  best = plans.first_where(plan => not plan.is_tight) else fail Snag.too_tight
  fail if best.targets.size > @tiles_at_hand() { Snag.too_few_tiles } else { Snag.no_room }
}

fn Pull.tiles_at_hand(self) -> Int { @stretch.between.size + @before.boxed }

fn Pull.spot_of(self, index: Int) -> Spot { @before.tiles[index].spot }

// Where the tiles between the pins would ideally stand. The one at `held` is at the pointer.
data Plan { targets: List<Spot>, held: Int, is_tight: Bool }

// The best comes first. An old shape with a sharp bend in it isn't worth keeping.
fn Pull.plans(self, pointer: Spot) -> List<Plan> {
  var plans = fresh_styles.map(style => @plan(pointer, style)).sorted_by(plan => plan.is_tight)
  share = 1.0 - pointer.distance_to(@spot_of(@held)) / taut_distance
  turned = @stretch.between + [@stretch.to]
  if share > 0.0 and not turned.any(index => is_after_sharp_bend(@before.tiles, index)) {
    plans.insert(0, @plan(pointer, Style { share, pivots: false }))
  }

  plans
}

fn Pull.plan(self, pointer: Spot, style: Style) -> Plan {
  (inward, outward) = @curves(pointer, style)
  length = inward.length() + outward.length()
  gaps = @gaps_for(length) + style.extra
  inward_gaps = rounded(F64(gaps) * inward.length() / length).clamp(1, gaps - 1)
  course = inward.spots(inward_gaps) + outward.spots(gaps - inward_gaps)[1..]
  Plan { targets: course[1..gaps], held: inward_gaps - 1, is_tight: @is_tight(course) }
}

// There's always a tile between the pins, to hold.
fn Pull.gaps_for(self, length: F64) -> Int {
  (usual, most) = (max(rounded(length / F64(spacing)), 2), @tiles_at_hand() + 1)
  if length <= F64(most * widest_spacing) { min(usual, most) } else { usual }
}

// Whether a course from pin to pin squeezes its own tiles together, or bends too sharply.
fn Pull.is_tight(self, course: [Spot]) -> Bool {
  for index in 1..course.size {
    if course[index].is_within(clearance, course[index - 1]) { return true }
  }

  headings = List.filled_by(course.size - 1, gap => course[gap].heading_to(course[gap + 1]))
  for gap in 1..headings.size {
    if is_sharp(headings[gap - 1], headings[gap]) { return true }
  }

  not @passage.can_leave(headings[0]) or not @passage.can_arrive(headings[headings.size - 1])
}

// The curve from the earlier pin to the pointer, and the one from there to the later pin.
fn Pull.curves(self, pointer: Spot, style: Style) -> (Curve, Curve) {
  (from, middle, to) = @poses(pointer, style)
  var inward = Curve(from, middle, slack: style.slack)
  var outward = Curve(middle, to, slack: style.slack)
  if style.share > 0.0 {
    (old_from, old_middle, old_to) = @old_poses()
    row = [@stretch.from] + @stretch.between + [@stretch.to]
    earlier = row.filter(index => index <= @held).map(index => @spot_of(index))
    later = row.filter(index => index >= @held).map(index => @spot_of(index))
    inward.wander_like(earlier, Curve(old_from, old_middle), style.share)
    outward.wander_like(later, Curve(old_middle, old_to), style.share)
  }

  (inward, outward)
}

// How the line left its earlier pin, passed the held tile, and came to its later pin.
fn Pull.old_poses(self) -> (Pose, Pose, Pose) {
  tiles = @before.tiles
  (
    Pose { spot: tiles[@stretch.from].spot, heading: tiles[@stretch.between[0]].heading },
    Pose { spot: tiles[@held].spot, heading: tiles[@held].heading },
    Pose { spot: tiles[@stretch.to].spot, heading: tiles[@stretch.to].heading },
  )
}

fn Pull.poses(self, pointer: Spot, style: Style) -> (Pose, Pose, Pose) {
  (from, held, to) = @old_poses()
  (inward, outward) = (from.spot.heading_to(pointer), pointer.heading_to(to.spot))
  (leave, arrive) = if style.pivots { (inward, outward) } else { (from.heading, to.heading) }
  leaving = heading_near(leave, heading => @passage.can_leave(heading))
  arriving = heading_near(arrive, heading => @passage.can_arrive_gently(heading))
  halfway = inward + turn(inward, outward) / 2
  lean = rounded(F64(turn(halfway, held.heading)) * style.share)
  (
    Pose { spot: from.spot, heading: leaving else from.heading },
    Pose { spot: pointer, heading: halfway + lean + style.twist },
    Pose { spot: to.spot, heading: arriving else to.heading },
  )
}

// The nearest heading to `wanted` that suits, with a margin if any has one.
fn heading_near(wanted: Heading, suits: fn(Heading) -> Bool) -> Heading? {
  for margin in [heading_margin, 0] {
    for offset in 0..=180 {
      for heading in [wanted + offset, wanted - offset] {
        if suits(heading) and suits(heading - margin) and suits(heading + margin) { return heading }
      }
    }
  }

  none
}
