import ./puzzle
import ./samples { at, draw, level_desert, two_forks_on_one_tile }
import ./score
import ./wave

test "any layout reads back exactly" (strokes: List<(u8, u8, u8)>) {
  var layout = Layout(level_desert(tile_count: 60))
  for (from, x, y) in strokes {
    draw(edit layout, Int(from) % layout.tiles.size, [at(Int(x), 200 + Int(y))])
  }

  expect parse(layout.desert, write(layout)) == layout
}

// It has a line of 22 tiles to the first gong, and then a fork of two.
test "a link that the first version wrote still plays the same run" {
  link = "AAAqFQABKhUAAioVAAMqFQAEKhUABSoVAAYqFQAHKhUACCoVAAkqFQAKKhYACyoW"
    + "AAwqFQANKhYADioWAA8qFQAQKhYAESoVABIqFgATKhYAFCoVABUqFgAGKCAAFyci"
  layout = parse(puzzle.generate(1).desert, link) else panic("the link was refused")
  expect layout.tiles.map(tile => tile.line) == List.filled(23, 0) + [1, 1]
  expect layout.tiles[23].pusher == 6 and layout.tiles[24].spot == at(233, 291)
  expect score.timings(layout, wave.topple(layout.tiles))[0].rings_at == 1771
  expect write(layout) == link
}

test "two forks at the end of a line keep their ages in a save" {
  var layout = two_forks_on_one_tile()
  layout.lift(2)
  expect write(layout)
    == codec.base64_url([0, 0, 42, 24, 0, 0, 36, 9, 128, 1, 39, 35, 0, 1, 39, 13])
  expect parse(layout.desert, write(layout)) == layout
}

test "a link can't make a fork of the only way on from a line" {
  expect parse(level_desert(), codec.base64_url([128, 0, 42, 24, 0, 0, 36, 9])) is not none
  expect parse(level_desert(), codec.base64_url([128, 0, 42, 24])) is none
}

test "a fork that's all that can be salvaged of a way on joins its parent line" {
  salvaged = salvage(level_desert(), codec.base64_url([128, 0, 42, 24, 0, 0, 24, 24]))
  expect write(salvaged) == codec.base64_url([0, 0, 42, 24])
}

test "a layout with more tiles than the box holds is refused" {
  var layout = Layout(level_desert())
  draw(edit layout, 0, [at(300, 300)])
  expect parse(level_desert(tile_count: 11), write(layout)) is not none
  expect parse(level_desert(tile_count: 10), write(layout)) is none
}

test "a tile that's cut short, has no pusher or is out of reach is refused" {
  damaged: List<List<u8>> = [[0, 0, 42], [0, 1, 42, 24], [0, 0, 49, 24]]
  expect parse(level_desert(), codec.base64_url([0, 0, 42, 24])) is not none
  expect damaged.all(bytes => parse(level_desert(), codec.base64_url(bytes)) is none)
}

test "no text makes it panic" (text: Text, bytes: List<u8>) {
  _ = parse(level_desert(), text)
  _ = parse(level_desert(), codec.base64_url(bytes))
}
