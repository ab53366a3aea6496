// The desert, and all that stands on it.
import ../state/camera
import ../state/game
import ../state/hand
import ../state/moves
import ../state/outcome
import ../state/playback
import ./domino { Dominoes }
import ./gong { HangingGong }
import ./guides { GroundMarks, Guides, Outlook }
import ./scenery { Scenery }

pub view Board() {
  // Only the pointer that began a drag steers it, so a second finger does no harm.
  var pointer_id = 0

  fn press(event: PointerEvent) {
    if event.button != 0 or hand.is_dragging { return }
    @pointer_id = event.id
    moves.press(camera.spot_under(event))
  }

  <div class="board">
    <Scenery desert={game.desert}/>
    <svg
      class="pieces"
      viewBox="0 0 {camera.width} {camera.height}"
      role="application"
      aria-label="The desert"
      on.pointerdown={press(event)}
      on.pointermove={if event.id == @pointer_id { hand.drag_to(camera.spot_under(event)) }}
      on.pointerup={if event.id == @pointer_id { hand.finish_drag() }}
      on.pointercancel={if event.id == @pointer_id { hand.cancel() }}
    >
      <g transform={camera.ground}><GroundMarks/></g>
      if not game.is_bare and not playback.is_pushed { <Outlook/> }
      <Dominoes/>
      for i, gong in game.desert.gongs key gong.beat {
        <HangingGong gong={gong} timing={outcome.timings[i]}/>
      }
      <Guides/>
    </svg>
  </div>
}
