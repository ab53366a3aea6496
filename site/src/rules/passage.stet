// Threads new tiles from one pin to the other, among those that stay.
import ./desert { Desert }
import ./layout { Layout, clearance, longest_gap }
import ./pace { is_sharp }
import ./spot { Gap, Heading, Spot }
import ./stretch { Stretch }
import ./tile { Tile, indexes }

// Where a tile won't fit on its curve, it may slide this far along it, and swerve this far off it.
const slides = [0, 3, -3, 6, -6, 8, -8, 11, -11]
const swerves = [0, 3, -3, 6, -6]
const longest_shift = 12

// The tile that's held swerves no further than this, so that the line goes through the pointer.
const held_swerve = 3

const shortest_gap = 12

// Leaving the curve counts for more than a kink, so that only the tiles near an obstacle shift.
const shift_weight = 10

// All that a stretch has to fit among. Its own old tiles are no part of that.
pub type Passage {
  desert: Desert,
  from: Tile,
  to: Tile,
  // The headings of the tiles that `to` knocks over.
  onward: List<Heading>,
  spots: List<Spot>,
  gaps: List<Gap>,
  // The gaps that have a crossing already.
  crossed: List<Gap>,
}

pub fn Passage.new(layout: Layout, stretch: Stretch) -> Passage {
  tiles = layout.tiles
  staying = indexes(tiles).filter(index => not stretch.between.has(index))
  unturned = staying.filter(index => index != stretch.to)
  crossed = unturned.filter(index => tiles[index].rival is some(rival) and unturned.has(rival))
  Passage {
    desert: layout.desert,
    from: tiles[stretch.from],
    to: tiles[stretch.to],
    onward: tiles.filter(tile => tile.pusher == stretch.to).map(tile => tile.heading),
    spots: staying.map(index => tiles[index].spot),
    gaps: unturned.map(index => tiles[index].gap()),
    crossed: crossed.map(index => tiles[index].gap()),
  }
}

pub fn Passage.can_leave(self, heading: Heading) -> Bool { not is_sharp(@from.heading, heading) }

// The later pin stays put, but turns to fall away from the new tile before it.
pub fn Passage.can_arrive(self, heading: Heading) -> Bool {
  @desert.gong_struck_from(@to.spot, heading) == @to.gong
    and @onward.all(next => is_sharp(@to.heading, next) or not is_sharp(heading, next))
}

// This also mends any sharp bend that the pin had before.
pub fn Passage.can_arrive_gently(self, heading: Heading) -> Bool {
  @can_arrive(heading) and not @onward.any(next => is_sharp(heading, next))
}

// Some tiles that fit, from the earlier pin on. `strain` grows as they kink, or leave their curve.
data Way { spots: List<Spot>, heading: Heading, crossed: List<Gap> = [], strain: Int = 0 }

// A spot that fits for each of `targets`, which are the ideal ones between the pins. The pointer is
// at the one with the place `held`.
pub fn Passage.thread(self, targets: [Spot], held: Int) -> List<Spot>? {
  exact = @best_way(targets, step => [targets[step]])
  if exact is not none { return exact }
  course = [@from.spot] + targets + [@to.spot]
  @best_way(targets, step => {
    heading = course[step].heading_to(course[step + 2])
    swerves
      .filter(swerve => step != held or swerve.abs() <= held_swerve)
      .map(swerve => targets[step].moved(heading + 90, swerve))
      .flat_map(beside => slides.map(slide => beside.moved(heading, slide)))
      .filter(spot => spot.is_within(longest_shift, targets[step]))
  })
}

// Goes a tile at a time, and keeps the least strained way to each of that tile's `choices`.
fn Passage.best_way(self, targets: [Spot], choices: fn(Int) -> List<Spot>) -> List<Spot>? {
  var ways: List<Way> = [Way { spots: [@from.spot], heading: @from.heading }]
  for step, target in targets {
    neighbors = @spots.filter(spot => spot.is_within(longest_shift + clearance, target))
    gaps = @gaps_near(target)
    ways = choices(step)
      .filter(spot => @desert.has_sand_at(spot) and is_clear_of(neighbors, spot))
      .filter_map(spot => @way_to(spot, target, ways, gaps))
    if ways.is_empty() { return none }
  }

  whole = try @way_to(@to.spot, @to.spot, ways, @gaps_near(@to.spot))
  whole.spots[1..=targets.size]
}

// The gaps that could be crossed on the way to a tile that's meant for `target`.
fn Passage.gaps_near(self, target: Spot) -> List<Gap> {
  @gaps.filter(gap => gap.to.is_within(longest_shift + 2 * longest_gap, target))
}

fn is_clear_of(others: [Spot], spot: Spot) -> Bool {
  not others.any(other => spot.is_within(clearance, other))
}

// The best of `ways` that can go on to `spot`, with a tile added there.
fn Passage.way_to(self, spot: Spot, target: Spot, ways: [Way], gaps: [Gap]) -> Way? {
  var reaching = List<(Int, Int)>()
  for index, way in ways {
    if way.reaches(spot) { reaching.push((way.strain + way.kink(spot), index)) }
  }

  for (strain, index) in reaching.sorted_by(pair => pair.0) {
    way = ways[index]
    heading = way.end().heading_to(spot)
    if is_sharp(way.heading, heading) or not @can_face(spot, heading) { continue }
    if not is_clear_of(way.spots, spot) { continue }
    crossed = @crossed_after(way, spot, gaps) else continue
    shift = shift_weight * spot.squared_distance_to(target)
    return Way { spots: way.spots + [spot], heading, crossed, strain: strain + shift }
  }

  none
}

// A tile between the pins mustn't strike a gong, since its line would end there.
fn Passage.can_face(self, spot: Spot, heading: Heading) -> Bool {
  if spot == @to.spot {
    @can_arrive(heading)
  } else {
    @desert.gong_struck_from(spot, heading) is none
  }
}

// The gaps in a way's crossings once it has gone on to `spot`, or none if a gap would be in two.
fn Passage.crossed_after(self, way: Way, spot: Spot, gaps: [Gap]) -> List<Gap>? {
  gap = Gap { from: way.end(), to: spot }
  var met = gaps.filter(other => other.crosses(gap))
  for index in 1..way.spots.size {
    own = Gap { from: way.spots[index - 1], to: way.spots[index] }
    if own.crosses(gap) { met.push(own) }
  }

  match met {
    [] => way.crossed
    [other] if not @crossed.has(other) and not way.crossed.has(other) => way.crossed + [other, gap]
    else => none
  }
}

fn Way.end(self) -> Spot { @spots[@spots.size - 1] }

fn Way.reaches(self, spot: Spot) -> Bool {
  shortest_gap * shortest_gap <= @end().squared_distance_to(spot) <= longest_gap * longest_gap
}

// The square of how far `spot` is from where another gap just like the last would lead.
fn Way.kink(self, spot: Spot) -> Int {
  end = @end()
  before = @spots.get(@spots.size - 2) else return 0
  spot.squared_distance_to(Spot { x: 2 * end.x - before.x, y: 2 * end.y - before.y })
}
