// A match as an animated SVG.
import ./figures
import ./fur
import ./matches { Match }
import ./scenery
import ./scoreboard
import ./stage { height, width }
import ./tufts

pub fn draw(played: Match) -> Text {
  layers = [
    "<defs>\n{tufts.definitions()}</defs>\n",
    scenery.sky(),
    scenery.ground(played, :west),
    scenery.ground(played, :east),
    fur.draw(played),
    tufts.draw(played),
    scoreboard.draw(played),
    figures.draw(played),
  ]

  """
    <svg xmlns='http://www.w3.org/2000/svg' viewBox='0 0 {width} {height}'
      font-family='Trebuchet MS, Verdana, sans-serif' font-weight='bold' text-anchor='middle'>
    <title>The Cowlick That Stayed: {played.sides.west.title} and {played.sides.east.title}</title>
    {layers.join("")}</svg>

    """
}
