import ../rules/score { Verdict }
import ../rules/spot { Spot, rounded }
import ../state/camera

// A few words on the board, `below` a spot or above it, and never over the edge.
pub view Tag(spot: Spot, below: Int, text: Str, verdict: Verdict? = none) {
  live half_width = 8 + 4 * text.char_count()
  live margin = rounded(F64(@half_width) * camera.label_scale)
  live anchor = camera.show(spot)
  live x = @anchor.x.clamp(@margin, camera.width - @margin)
  live y = @anchor.y + (if 17 <= @anchor.y + below <= camera.height - 17 { below } else { -below })

  <g
    class="tag"
    data-verdict={verdict?.name}
    transform="translate({@x} {@y}) scale({camera.label_scale})"
  >
    <rect x={-@half_width} y="-12" width={2 * @half_width} height="24" rx="12"/>
    <text y="5">{text}</text>
  </g>
}
