// Works out what one push does to every tile. flick.stet carries a run on from there, and
// laws.stet has the brief's rules for both.
import ./pace { Millis }
import ./tile { Tile, are_linked, is_after_sharp_bend }

// A tile is `blocked` if its wave got to the crossing just before it, and found it taken.
pub type Fate = unreached | falls(Millis) | blocked(Millis)

pub fn Fate.arrival(self) -> Millis? {
  match self {
    :unreached => none
    :falls(time) | :blocked(time) => time
  }
}

pub fn Fate.fall_time(self) -> Millis? {
  if self is :falls(time) { time } else { none }
}

// `fates` has an entry for each tile, and `falls` lists the tiles as they go down. `flicks` has the
// time of each flick that has carried the run on since its push.
pub data Run { fates: List<Fate>, falls: List<Int>, flicks: List<Millis> = [] }

// Whether what happens at this time is the work of a flick, and not of the push.
pub fn Run.is_flicked_by(self, time: Millis) -> Bool {
  @flicks.first() is some(first) and first <= time
}

// A wave that has come up to a tile.
data Front { tile: Int, time: Millis }

pub fn topple(tiles: [Tile]) -> Run {
  proved require are_linked(tiles)
  claim terminates
  claim result.fates.size == tiles.size and result.flicks.is_empty()
  claim is_lawful(tiles, result) and has_stopped(tiles, result.fates)

  // A wave comes to just those tiles whose pushers fall toward them, and takes its time to do it.
  claim every index in 0..tiles.size {
    result.fates[index].arrival() == arrival(tiles, result.fates, index)
  }

  var run = Run { fates: List.filled(tiles.size, Fate.unreached), falls: [] }
  run.carry_on(tiles)
  run
}

// Follows every wave that's on its way, until they've all stopped.
pub fn Run.carry_on(edit self, tiles: [Tile]) {
  proved require are_linked(tiles) and is_lawful(tiles, self)
  claim terminates
  claim is_lawful(tiles, self) and has_stopped(tiles, @fates)
  claim @flicks == old @flicks and only_adds(tiles, old @fates, @fates)

  loop {
    decreases @fates.count(fate => fate == :unreached)
    invariant is_lawful(tiles, self)

    front = next_front(tiles, @fates) else return
    if tiles[front.tile].rival is some(rival) and wave_time(tiles, @fates, rival) is not none {
      @fates[front.tile] = :blocked(front.time)
    } else {
      @fates[front.tile] = :falls(front.time)
      @falls.push(front.tile)
    }
  }
}

// When a wave came over the gap before a tile. None does at a sharp bend, even if the tile is
// flicked, so a flick takes no crossing there.
pub fn wave_time(tiles: [Tile], fates: [Fate], index: Int) -> Millis? {
  time = try fates[index].arrival()
  if is_after_sharp_bend(tiles, index) { none } else { time }
}

// When a wave comes to a tile, given the falls that are known so far.
pub fn arrival(tiles: [Tile], fates: [Fate], index: Int) -> Millis? {
  pusher = tiles[index].pusher else return 0
  fall = try fates[pusher].fall_time()
  if is_after_sharp_bend(tiles, index) { none } else { fall + tiles[index].delay }
}

// The wave that's on its way to a tile whose fate isn't settled yet.
fn waiting_front(tiles: [Tile], fates: [Fate], index: Int) -> Front? {
  if fates[index] != :unreached { return none }
  Front { tile: index, time: try arrival(tiles, fates, index) }
}

fn next_front(tiles: [Tile], fates: [Fate]) -> Front? {
  claim match result {
    some(front) => is_waiting(tiles, fates, front) and leads(tiles, fates, front)
    none => every index in 0..tiles.size { waiting_front(tiles, fates, index) is none }
  }

  var first: Front? = none
  for index in 0..tiles.size {
    invariant every seen in 0..index {
      if waiting_front(tiles, fates, seen) is some(waiting) {
        first is some(best) and not is_ahead(tiles, waiting, best)
      }
    }

    front = waiting_front(tiles, fates, index) else continue
    if first is some(other) and is_ahead(tiles, other, front) { continue }
    first = front
  }

  first
}

// The earlier wave is ahead, and then the one on the older line.
fn is_ahead(tiles: [Tile], front: Front, other: Front) -> Bool {
  if front.time != other.time { return front.time < other.time }
  (line, other_line) = (tiles[front.tile].line, tiles[other.tile].line)
  if line != other_line { line < other_line } else { front.tile < other.tile }
}

// What's true of a run at every step of working it out, through its push and any flicks.
pub spec fn is_lawful(tiles: [Tile], run: Run) -> Bool {
  run.fates.size == tiles.size
    and lists_each_fall_once(run)
    and (every index in 0..tiles.size { is_lawful_fate(tiles, run.fates, index) })
}

spec fn lists_each_fall_once(run: Run) -> Bool {
  (every later in 0..run.falls.size {
    every earlier in 0..later { run.falls[earlier] != run.falls[later] }
  })
    and (every index in 0..run.fates.size {
      run.falls.has(index) == (run.fates[index] is :falls(_))
    })
}

// Tiles fall in the order that waves come to them, so a settled fate is final.
spec fn is_lawful_fate(tiles: [Tile], fates: [Fate], index: Int) -> Bool {
  (fates[index] is :blocked(_)) == is_beaten(tiles, fates, index)
    and (if wave_time(tiles, fates, index) is some(time) { arrival(tiles, fates, index) == time })
    and (if fates[index] is :falls(time) { leads(tiles, fates, Front { tile: index, time }) })
}

// Every wave that set out for a tile has come to it.
pub spec fn has_stopped(tiles: [Tile], fates: [Fate]) -> Bool {
  every index in 0..tiles.size {
    wave_time(tiles, fates, index) == arrival(tiles, fates, index)
  }
}

// The only change is that waves have come to more tiles, none of them ahead of an earlier fall.
spec fn only_adds(tiles: [Tile], before: [Fate], after: [Fate]) -> Bool {
  every index in 0..tiles.size {
    after[index] == before[index]
      or (before[index] == :unreached
        and not is_after_sharp_bend(tiles, index)
        and after[index].arrival() is some(time)
        and (every fate in before {
          if fate is :falls(earlier) { earlier <= time }
        }))
  }
}

spec fn is_waiting(tiles: [Tile], fates: [Fate], front: Front) -> Bool {
  0 <= front.tile < tiles.size and waiting_front(tiles, fates, front.tile) == front
}

spec fn leads(tiles: [Tile], fates: [Fate], front: Front) -> Bool {
  every index in 0..tiles.size {
    if waiting_front(tiles, fates, index) is some(waiting) { not is_ahead(tiles, waiting, front) }
  }
}

spec fn is_beaten(tiles: [Tile], fates: [Fate], index: Int) -> Bool {
  rival = tiles[index].rival else return false
  time = wave_time(tiles, fates, index) else return false
  rival_time = wave_time(tiles, fates, rival) else return false
  is_ahead(tiles, Front { tile: rival, time: rival_time }, Front { tile: index, time })
}
