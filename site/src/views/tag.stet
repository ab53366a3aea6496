import ../drawing/labels { Patch, arrange }
import ../rules/score { Verdict }
import ../rules/spot { Spot, rounded }
import ../state/camera
import ../state/game

const half_height = 12

// How far a tile with its beat mark reaches from where it stands, and a gong with its frame.
const tile_reach = 20
const gong_reach = 38

fn half_width(text: Str) -> Int { 8 + 4 * text.char_count() }

fn scaled(size: Int) -> Int { rounded(F64(size) * camera.label_scale) }

// A few words on the board, `below` a spot or above it, and never over the edge.
pub view Tag(spot: Spot, below: Int, text: Str, verdict: Verdict? = none) {
  live margin = scaled(half_width(text))
  live anchor = camera.show(spot)
  live x = @anchor.x.clamp(@margin, camera.width - @margin)
  live y = @anchor.y + (if 17 <= @anchor.y + below <= camera.height - 17 { below } else { -below })

  <Pill middle={Spot { x: @x, y: @y }} text={text} verdict={verdict}/>
}

pub data Remark { spot: Spot, text: Text, verdict: Verdict? = none }

// Tags that each go wherever the sand is clearest around their spot.
pub view Remarks(remarks: List<Remark>) {
  live taken = game.layout.tiles.map(tile => patch_at(tile.spot, tile_reach, tile_reach))
    + game.desert.gongs.map(gong => patch_at(gong.spot, gong_reach, gong_reach))
  live patches =
    remarks.map(it => patch_at(it.spot, scaled(half_width(it.text)), scaled(half_height)))
  live middles = arrange(@patches, @taken, camera.width, camera.height)

  for i, remark in remarks key i {
    <Pill middle={@middles[i]} text={remark.text} verdict={remark.verdict}/>
  }
}

fn patch_at(spot: Spot, across: Int, down: Int) -> Patch {
  Patch { middle: camera.show(spot), half_width: across, half_height: down }
}

view Pill(middle: Spot, text: Str, verdict: Verdict?) {
  live half = half_width(text)

  <g
    class="tag"
    data-verdict={verdict?.name}
    transform="translate({middle.x} {middle.y}) scale({camera.label_scale})"
  >
    <rect x={-@half} y={-half_height} width={2 * @half} height={2 * half_height} rx={half_height}/>
    <text y="5">{text}</text>
  </g>
}
