import random

import ./desert { Rock }
import ./samples { at, level_desert, tangle }
import ./splice { spliced }

// A row from (100, 300) to (208, 300), whose ends are the pins.
fn row(rocks: List<Rock> = []) -> Layout {
  var layout = Layout(level_desert(rocks: rocks))
  for k in 1..=6 { expect layout.stand(k - 1, at(100 + 18 * k, 300)) }
  layout
}

fn thread(layout: Layout, targets: [Spot]) -> List<Spot>? {
  Passage(layout, Stretch.around(layout, 3)).thread(targets, 2)
}

const arch: List<Spot> = [at(118, 296), at(136, 288), at(154, 285), at(172, 288), at(190, 296)]

expect thread(row(), arch) == arch

test "a tile swerves past a rock, unless it's the one that's held" {
  past = thread(row(rocks: [Rock { spot: at(134, 273), radius: 12 }]), arch) else panic("no way")
  expect past[1] != arch[1] and past[2..] == arch[2..]
  expect thread(row(rocks: [Rock { spot: at(154, 250), radius: 36 }]), arch) is none
}

test "in any tangle, a way that's found is one that the layout accepts" (seed: Int) {
  var rng = random.new(seed)
  layout = tangle(edit rng)
  held = rng.below(layout.tiles.size)
  if stretch.fixture_at(layout, held) is not none { return }
  pulled = Stretch.around(layout, held)
  targets = pulled.between.map(index => layout.tiles[index].spot.moved(rng.below(360), 7))
  spots = Passage(layout, pulled).thread(targets, 0) else return
  expect spliced(layout, pulled.from, pulled.to, spots) is not none
}
