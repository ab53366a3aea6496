// The tool that's chosen, and whether the mirage shows.
import ./hand

pub type Tool = draw | lift | reshape

pub var tool = Tool.draw
pub var shows_mirage = false

pub fn choose(chosen: Tool) {
  @tool = chosen
  hand.forget_pull()
}

pub fn toggle_mirage() { @shows_mirage = not @shows_mirage }

pub fn reset() {
  @tool = :draw
  @shows_mirage = false
}
