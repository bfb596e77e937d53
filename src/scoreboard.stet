// The words of the replay: the clock, each keeper's time so far, and the count of the cowlicks.
import ./costumes
import ./cowlicks { Cowlick, Kind }
import ./film
import ./globe { Half }
import ./matches { Match, legs_per_day, minutes_per_leg }
import ./scoring
import ./stage { height, horizon, ink, paper, width }

const middle = width / 2

// The strip along the bottom, which has a cell for each leg of the day.
const cell_width = 7
const strip_left = middle - cell_width * legs_per_day / 2
const strip_top = height - 30

pub fn draw(played: Match) -> Text {
  clock = film.slides(tick => words(middle, horizon + 42, 30, time_of_day(film.frame_at(tick))))
  tally = film.slides(tick => {
    words(middle, horizon + 70, 17, count_out(played.frames[film.frame_at(tick)].cowlicks))
  })

  """
    <g id='scoreboard' fill='{paper}'>
    <rect y='{horizon}' width='{width}' height='{height - horizon}' fill='{ink}'/>
    {clock}{tally}{score(played, :west)}{score(played, :east)}{strip(played)}</g>

    """
}

pub fn words(x: Int, y: Int, size: Int, text: Str) -> Text {
  "<text x='{x}' y='{y}' font-size='{size}'>{text}</text>"
}

fn time_of_day(legs: Int) -> Text {
  minute = matches.dawn_minute + legs * minutes_per_leg
  "{(minute / 60).zero_pad(2)}:{(minute % 60).zero_pad(2)}"
}

// As in "3 whorls − 1 parting = 2".
fn count_out(found: [Cowlick]) -> Text {
  var terms = List<Text>()
  for kind in [Kind.great, :whorl, :parting] {
    count = found.count(cowlick => cowlick.kind == kind)
    if count == 0 { continue }
    if not terms.is_empty() {
      terms.push(if kind.count < 0 { "−" } else { "+" })
    }

    terms.push(count.with_noun(kind.title, "{kind.title}s"))
  }

  "{terms.join(" ")} = {found.sum(cowlick => cowlick.kind.count)}"
}

fn score(played: Match, half: Half) -> Text {
  keeper = played.sides.on(half)
  x = if half == :west { middle - 350 } else { middle + 350 }
  so_far = film.slides(tick => {
    minutes = scoring.minutes_after(played, film.frame_at(tick), half)
    words(x, horizon + 42, 28, "{keeper.title()} · {scoring.hours(minutes)} smooth")
  })

  color = costumes.color_on(played.sides, half)
  "<g fill='{color}'>\n{so_far}{words(x, horizon + 70, 17, keeper.habit())}</g>\n"
}

// Each leg is painted in the color of the keeper who scored it, and uncovered as it's played.
fn strip(played: Match) -> Text {
  var cells = ""
  for leg, frame in played.frames[1..] {
    scorer = scoring.smooth_half(frame)
    fill = scorer.map(half => costumes.color_on(played.sides, half)) else "#4a3f75"
    cells.add("<rect x='{leg * cell_width}' width='{cell_width - 1}' height='14' fill='{fill}'/>")
  }

  progress = film.glide("translate", tick => "{film.frame_at(tick) * cell_width}")
  cover = film.element("rect", "y='-1' width='{width}' height='16' fill='{ink}'", [progress])
  "<g transform='translate({strip_left} {strip_top})'>{cells}\n{cover}</g>\n"
}
