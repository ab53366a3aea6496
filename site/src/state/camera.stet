// On an upright screen the desert is turned a quarter turn, so that it can be drawn larger.
import ../rules/desert
import ../rules/spot { Heading, Spot, rounded }

// app.css has the same query.
const upright = "(orientation: portrait)"

var is_turned = Window.matches_media(upright)

task follow_screen {
  loop {
    await Window.wait_for(["resize"])
    @is_turned = Window.matches_media(upright)
  }
}

pub live width = if @is_turned { desert.height } else { desert.width }
pub live height = if @is_turned { desert.width } else { desert.height }

// An upright screen is usually a small one, so its words are drawn larger.
pub live label_scale = if @is_turned { 1.35 } else { 1.0 }

// The SVG transform for things that lie flat on the sand.
pub live ground = if @is_turned { "translate({desert.height} 0) rotate(90)" } else { "rotate(0)" }

// The SVG transform for something that stands at a spot, and stays upright.
pub fn standing_at(spot: Spot) -> Text { "translate({show(spot).x} {show(spot).y})" }

pub fn show(spot: Spot) -> Spot {
  if @is_turned { Spot { x: desert.height - spot.y, y: spot.x } } else { spot }
}

pub fn show_heading(heading: Heading) -> Heading {
  if @is_turned { heading + 90 } else { heading }
}

pub fn spot_under(event: PointerEvent) -> Spot {
  scale = F64(@width) / event.width
  (x, y) = (rounded(event.x * scale), rounded(event.y * scale))
  if @is_turned { Spot { x: y, y: desert.height - x } } else { Spot { x, y } }
}
