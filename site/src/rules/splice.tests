import ./desert { Desert, Gong }
import ./notation
import ./samples { at, level_desert }

// Five tiles in a row, 18 apart, from (100, 300) to (172, 300).
fn row_in(desert: Desert) -> Layout {
  var layout = Layout(desert)
  for k in 1..=4 { expect layout.stand(k - 1, at(100 + 18 * k, 300)) }
  layout
}

const bulge: List<Spot> = [at(114, 297), at(129, 294), at(143, 294), at(158, 297)]

test "a longer stretch takes tiles from the box, and a shorter one returns them" {
  layout = row_in(level_desert(tile_count: 6))
  expect spliced(layout, 0, 4, bulge)?.boxed == 0
  expect spliced(layout, 0, 4, [at(124, 300), at(148, 300)])?.boxed == 2
  expect spliced(row_in(level_desert(tile_count: 5)), 0, 4, bulge) is none
}

test "a stretch's own old tiles aren't in its way" {
  layout = row_in(level_desert())
  expect spliced(layout, 0, 4, layout.tiles[1..4].map(tile => tile.spot)) == layout
}

test "a fork whose first tiles are swapped stays older than a later one, in a save too" {
  var layout = row_in(level_desert())
  for (pusher, spot) in [
    (0, at(115, 290)), (0, at(115, 310)), (5, at(130, 280)), (7, at(145, 270)),
  ] {
    expect layout.stand(pusher, spot)
  }

  spots = [at(111, 291), at(122, 283), at(133, 276)]
  after = spliced(layout, 0, 8, spots) else panic("it was refused")
  expect after.tiles.map(tile => tile.line) == [0, 0, 0, 0, 0, 1, 1, 1, 2, 1]
  expect after.tiles[9].spot == at(145, 270) and after.tiles[9].pusher == 7
  expect notation.parse(layout.desert, notation.write(after)) == after
}

test "no sharp bend is made in the stretch, at a pin, or in a fork that leaves one" {
  var layout = row_in(level_desert())
  expect spliced(layout, 0, 4, [at(118, 300), at(136, 290), at(154, 300)]) is none
  expect spliced(layout, 0, 4, [at(112, 289), at(134, 286), at(154, 292)]) is none
  expect spliced(layout, 0, 4, [at(120, 294), at(140, 288), at(160, 288)]) is none
  expect spliced(layout, 0, 4, bulge) is not none
  expect layout.stand(4, at(190, 300)) and layout.stand(4, at(187, 290))
  expect spliced(layout, 0, 4, bulge) is none
}

// The row's last tile lands at (196, 300), and the bulge turns that to (195, 305).
test "a last tile can't lose its gong, or gain one, and no tile before it can strike one" {
  (x, y, fits) = each(
    (201, 279, false),
    (210, 300, true),
    (201, 325, false),
    (201, 340, true),
    (201, 300, false),
  )
  layout = row_in(level_desert(gongs: [Gong { spot: at(x, y), beat: 1 }]))
  expect (spliced(layout, 0, 4, bulge) is not none) == fits
}

test "tiles that a fork hangs on can't be swapped" {
  var layout = row_in(level_desert())
  expect layout.stand(2, at(151, 310))
  expect spliced(layout, 0, 4, bulge) is none
}
