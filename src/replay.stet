// A match as an animated SVG.
import ./fur
import ./matches { Match }
import ./scenery
import ./stage { height, width }
import ./tufts

pub fn draw(played: Match) -> Text {
  layers = [
    "<defs>\n{tufts.definitions()}</defs>\n",
    scenery.sky(),
    scenery.ground(played, :west),
    scenery.ground(played, :east),
    fur.draw(played),
    tufts.draw(played),
  ]

  """
    <svg xmlns='http://www.w3.org/2000/svg' viewBox='0 0 {width} {height}'>
    <title>The Cowlick That Stayed: {played.sides.west.title} and {played.sides.east.title}</title>
    {layers.join("")}</svg>

    """
}
