// The desert, and all that stands on it.
import ../rules/desert { height, width }
import ../state/game
import ./domino { Domino, Shadow }
import ./gong { HangingGong }
import ./scenery { Scenery }

pub view Board() {
  <div class="board">
    <Scenery desert={game.desert}/>
    <svg class="pieces" viewBox="0 0 {width} {height}" role="application" aria-label="The desert">
      <Dominoes/>
      for gong in game.desert.gongs key gong.beat { <HangingGong gong={gong}/> }
    </svg>
  </div>
}

view Dominoes() {
  live tiles = game.layout.tiles
  live back_to_front = List.filled_by(@tiles.size, i => i).sorted_by(i => @tiles[i].spot.y)

  <g class="shadows">
    for index, tile in @tiles key index { <Shadow tile={tile} tilt={0.0}/> }
  </g>
  for index in @back_to_front { <Domino tile={@tiles[index]} tilt={0.0}/> }
}
