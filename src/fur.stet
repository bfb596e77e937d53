// Draws each hair as a dash, which turns as the real hair did. Its color shows which way it points.
import ./angles { Heading }
import ./film
import ./globe
import ./matches { Match }
import ./planet { Root, planet }
import ./stage

// Each covers an eighth of the circle, clockwise from pointing right.
const colors = ["#fd3", "#f93", "#f56", "#f7d", "#a8f", "#4bf", "#3ec", "#9e4"]

pub fn draw(played: Match) -> Text {
  var dashes = ""
  for id, root in planet.roots {
    bearings = unwind(played.frames.map(frame => bearing(root, frame.lie.headings[id])))
    turning = film.glide("rotate", tick => "{bearings[film.frame_at(tick)]}")
    coloring = film.cut("stroke", tick => color(bearings[film.frame_at(tick)]))
    dash = film.element("path", "d='M-8 0H8'", [turning, coloring])
    half = globe.half_at(root.at)
    place = stage.xy(stage.pixel(half, half.to_map(root.at)))
    dashes.add("<g transform='translate({place})'>{dash}</g>\n")
  }

  "<g id='fur' stroke-width='6.5' stroke-linecap='round'>\n{dashes}</g>\n"
}

// Which way a hair points in the picture, found by taking a tiny step along it.
fn bearing(root: Root, heading: Heading) -> Int {
  half = globe.half_at(root.at)
  tip = root.at + root.direction(heading) * 0.001
  stage.bearing(stage.pixel(half, half.to_map(tip)) - stage.pixel(half, half.to_map(root.at)))
}

// Adds whole turns, so that a dash never spins the long way round between two frames.
fn unwind(take bearings: List<Int>) -> List<Int> {
  for i in 1..bearings.size {
    bearings[i] -= (bearings[i] - bearings[i - 1] + 180).floor_div(360) * 360
  }

  bearings
}

fn color(bearing: Int) -> Str { colors[(bearing + 22).floor_mod(360) / 45] }
