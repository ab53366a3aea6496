// The desert that's being played, and the tiles that have been set up in it.
import ../rules/layout { Layout }
import ../rules/puzzle { generate }

pub var layout = Layout(generate(1).desert)
pub live desert = @layout.desert
