import ../rules/desert { height, width }
import ../rules/score { Verdict }
import ../rules/spot { Spot }

// A few words on the board, `below` a spot or above it, and never over the edge.
pub view Tag(spot: Spot, below: Int, text: Str, verdict: Verdict? = none) {
  live half_width = 9 + 4 * text.char_count()
  live x = spot.x.clamp(@half_width, width - @half_width)
  live y = if 12 <= spot.y + below <= height - 12 { spot.y + below } else { spot.y - below }

  <g class="tag" data-verdict={verdict?.name} transform="translate({@x} {@y})">
    <rect x={-@half_width} y="-12" width={2 * @half_width} height="24" rx="12"/>
    <text y="5">{text}</text>
  </g>
}
