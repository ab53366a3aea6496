import ../rules/desert { Gong }
import ../rules/score { Timing }
import ../state/camera
import ../state/playback
import ./tag { Tag }

// A bronze gong that hangs in a frame, and has its beat on its face.
pub view HangingGong(gong: Gong, timing: Timing) {
  <g
    class="gong"
    class.rung={timing.has_rung(playback.now)}
    transform={camera.standing_at(gong.spot)}
  >
    <ellipse class="shadow" cx="14" cy="24" rx="34" ry="10"/>
    <circle class="ripple" r="22"/>
    <circle class="ripple" r="22"/>
    <path class="frame" d="M -27 22 V -32 M 27 22 V -32"/>
    <path class="beam" d="M -37 -39 Q 0 -31 37 -39 L 34 -31 Q 0 -26 -34 -31 Z"/>
    <g class="disc">
      <path class="cords" d="M -10 -29 L -7 -20 M 10 -29 L 7 -20"/>
      <circle class="rim" r={desert.gong_radius}/>
      <circle class="plate" r="17"/>
      <path class="gleam" d="M -18 -6 A 19 19 0 0 1 -4 -18.6"/>
      <text y="8">"{gong.beat}"</text>
    </g>
  </g>
  if timing.has_rung(playback.now) and timing.beat_rung() is some(beat) {
    <Tag
      spot={gong.spot}
      below={42}
      text="{beat} · {timing.verdict().label}"
      verdict={timing.verdict()}
    />
  }
}
