// A match as an animated SVG.
import ./dusk { Ending }
import ./figures
import ./fur
import ./matches { Match }
import ./scenery
import ./scoreboard
import ./stage { height, ink, top, width }
import ./tufts

pub fn draw(played: Match) -> Text {
  ending = Ending(played)
  layers = [
    scenery.sky(),
    scenery.ground(played, :west),
    scenery.ground(played, :east),
    fur.draw(played),
    ending.nightfall(),
    ending.caption(),
    tufts.draw(played),
    scoreboard.draw(played),
    figures.draw(played, ending),
  ]

  """
    <svg xmlns='http://www.w3.org/2000/svg' viewBox='0 {top} {width} {height}' style='background:{ink}'
      font-family='Trebuchet MS, Verdana, sans-serif' font-weight='bold' text-anchor='middle'>
    <title>The Cowlick That Stayed: {played.sides.west.title()} and {played.sides.east.title()}</title>
    <defs><clipPath id='frame'><rect y='{top}' width='{width}' height='{height}'/></clipPath>
    {tufts.definitions()}</defs>
    <g clip-path='url(#frame)'>
    {layers.join("")}</g></svg>

    """
}

// How many bytes at the start of a file tell whether it's a replay.
pub const head_size = 1000

pub fn is_replay(contents: [u8]) -> Bool {
  contents.starts_with("<svg")
    and contents.first_items(head_size).contains("<title>The Cowlick That Stayed")
}
