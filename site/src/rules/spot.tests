const origin = Spot { x: 0, y: 0 }

fn gap(x1: Int, y1: Int, x2: Int, y2: Int) -> Gap {
  Gap { from: Spot { x: x1, y: y1 }, to: Spot { x: x2, y: y2 } }
}

expect origin.distance_to(Spot { x: 3, y: -4 }) == 5.0
expect origin.is_within(5, Spot { x: 3, y: 4 }) and not origin.is_within(5, Spot { x: 4, y: 4 })
expect origin.heading_to(Spot { x: 0, y: 9 }) == 90
expect origin.moved(-30, 20) == Spot { x: 17, y: -10 }
expect turn(170, -170) == 20 and turn(-170, 170) == -20

test "headings go clockwise from east, to the nearest degree" {
  places = [(9, 0), (4, 3), (-3, 4), (-9, 0), (-4, -3), (0, -9), (3, -4)]
  expect places.map(((x, y)) => origin.heading_to(Spot { x, y }))
    == [0, 37, 127, 180, -143, -90, -53]
}

test "a move goes the way that it was asked to, and as far" {
  for heading in -179..=180 {
    there = origin.moved(heading, 500)
    expect origin.heading_to(there) == heading
    expect origin.is_within(501, there) and not origin.is_within(499, there)
  }
}

test "gaps cross only where they pass over each other" {
  expect gap(0, 0, 18, 0).crosses(gap(9, -9, 9, 9))
  expect not gap(0, 0, 18, 0).crosses(gap(9, 1, 9, 19))
  expect not gap(0, 0, 18, 0).crosses(gap(20, -9, 20, 9))
}

test "the gaps at a fork or a bend don't cross" {
  side = each(-10, 10)
  expect not gap(0, 0, 18, 0).crosses(gap(0, 0, 15, side))
  expect not gap(0, 0, 18, 0).crosses(gap(18, 0, 33, side))
}

test "a line through the middle of a tile crosses just one of its gaps" {
  through = each(gap(18, -11, 18, 11), gap(18, 11, 18, -11))
  expect through.crosses(gap(0, 0, 18, 0)) != through.crosses(gap(18, 0, 36, 0))
}

// This solves for where the two lines meet, as a fraction of the way along each gap.
test "on a small grid, gaps cross if they meet between their ends, and never if they don't meet" {
  gaps = List.filled_by(256, n => gap(n % 4, n / 4 % 4, n / 16 % 4, n / 64))
  for one in gaps {
    for other in gaps {
      (east, south) = (one.to.x - one.from.x, one.to.y - one.from.y)
      (other_east, other_south) = (other.to.x - other.from.x, other.to.y - other.from.y)
      (x, y) = (other.from.x - one.from.x, other.from.y - one.from.y)
      whole = F64(east * other_south - south * other_east)
      if whole == 0.0 and x * south == y * east {
        // They're in line, so this goes by how far along the one the other's ends are.
        (length, from) = (east * east + south * south, x * east + y * south)
        to = from + other_east * east + other_south * south
        expect one.crosses(other) == (0 < from < length < to or from < 0 < to < length)
        continue
      }

      fractions = [F64(x * other_south - y * other_east) / whole, F64(x * south - y * east) / whole]
      if fractions.all(along => 0.0 < along < 1.0) { expect one.crosses(other) }
      if not fractions.all(along => 0.0 <= along <= 1.0) { expect not one.crosses(other) }
    }
  }
}

// The sides of every triangle on a grid of four by three, going each way round.
fn triangles() -> List<List<Gap>> {
  corners = List.filled_by(12, n => Spot { x: n % 4, y: n / 4 })
  var found = List<List<Gap>>()
  for first, a in corners {
    for b in corners[first + 1..] {
      for c in corners[first + 1..] {
        if (b.x - a.x) * (c.y - a.y) == (b.y - a.y) * (c.x - a.x) { continue }
        found.push([Gap { from: a, to: b }, Gap { from: b, to: c }, Gap { from: c, to: a }])
      }
    }
  }

  found
}

// A loop that goes into another has to come out again, so an odd count means that it slipped
// through.
test "however two loops touch or overlap, they cross an even number of times" {
  loops = triangles()
  for index, one in loops {
    for other in loops[..index] {
      if one.any(side => other.any(other_side => side.from == other_side.from)) { continue }
      expect one.sum(side => other.count(other_side => side.crosses(other_side))) % 2 == 0
    }
  }
}
