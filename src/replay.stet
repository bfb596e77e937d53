// A match as an animated SVG.
import ./fur
import ./globe { Half }
import ./matches { Match }
import ./stage { height, ink, width }

pub fn draw(played: Match) -> Text {
  layers = [Half.all.map(half => ground(half)).join(""), fur.draw(played)]
  """
    <svg xmlns='http://www.w3.org/2000/svg' viewBox='0 0 {width} {height}'>
    <title>The Cowlick That Stayed: {played.sides.west.title} and {played.sides.east.title}</title>
    {layers.join("")}</svg>

    """
}

fn ground(half: Half) -> Text {
  middle = stage.center(half)
  "<circle cx='{middle.x}' cy='{middle.y}' r='{stage.radius + 4.0}' fill='{ink}'/>\n"
}
