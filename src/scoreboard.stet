// The words of the replay: the clock, each keeper's time so far, and the count of the cowlicks.
import markup
import unicode
import ./costumes
import ./cowlicks { Cowlick, Kind }
import ./film
import ./globe { Half }
import ./keepers { Keeper }
import ./matches { Match, legs_per_day, minutes_per_leg }
import ./scoring
import ./stage { bottom, horizon, ink, paper, width, words }

const middle = width / 2

// How far from the middle each side's words are centered, and how far out they may reach.
const side_center = 350
const side_edge = middle - 12

// A line of one side. It leaves `gap` free beside the middle, for the clock or the longest count.
data Row { y: Int, size: Int, gap: Int }

const score_row = Row { y: horizon + 42, size: 28, gap: 80 }
const habit_row = Row { y: horizon + 70, size: 17, gap: 228 }

// The strip along the bottom, which has a cell for each leg of the day.
const cell_width = 7
const strip_left = middle - cell_width * legs_per_day / 2
const strip_top = bottom - 30

pub fn draw(played: Match) -> Text {
  clock = film.slides(tick => words(middle, horizon + 42, 30, time_of_day(film.frame_at(tick))))
  tally = film.slides(tick => {
    words(middle, horizon + 70, 17, count_out(played.frames[film.frame_at(tick)].cowlicks))
  })

  """
    <g id='scoreboard' fill='{paper}'>
    <rect y='{horizon}' width='{width}' height='{bottom - horizon}' fill='{ink}'/>
    {clock}{tally}{score(played, :west)}{score(played, :east)}{strip(played)}</g>

    """
}

fn time_of_day(legs: Int) -> Text {
  minute = matches.dawn_minute + legs * minutes_per_leg
  "{(minute / 60).zero_pad(2)}:{(minute % 60).zero_pad(2)}"
}

// As in "3 whorls − 1 parting = 2".
fn count_out(found: [Cowlick]) -> Text {
  var terms = List<Text>()
  for kind in [Kind.great, :whorl, :parting] {
    count = found.count(cowlick => cowlick.kind == kind)
    if count == 0 { continue }
    if not terms.is_empty() {
      terms.push(if kind.count < 0 { "−" } else { "+" })
    }

    terms.push(count.with_noun(kind.title, "{kind.title}s"))
  }

  "{terms.join(" ")} = {found.sum(cowlick => cowlick.kind.count)}"
}

fn score(played: Match, half: Half) -> Text {
  keeper = played.sides.on(half)
  so_far = film.slides(tick => {
    minutes = scoring.minutes_after(played, film.frame_at(tick), half)
    side_words(keeper, half, score_row, "{keeper.title()} · {scoring.hours(minutes)} smooth")
  })

  color = costumes.color_on(played.sides, half)
  "<g fill='{color}'>\n{so_far}{side_words(keeper, half, habit_row, keeper.habit())}</g>\n"
}

// A guest's words may be anything, and the viewer picks the font. So they're told how long to be.
fn side_words(keeper: Keeper, half: Half, row: Row, text: Str) -> Text {
  outward = if half == :west { -1 } else { 1 }
  if keeper is :resident(_) {
    return words(middle + outward * side_center, row.y, row.size, text)
  }

  natural = text.char_list().sum(c => usual_width(c)) * row.size / 100
  length = min(natural, side_edge - row.gap)
  half_length = length.ceil_div(2)
  x = middle + outward * side_center.clamp(row.gap + half_length, side_edge - half_length)
  drawn: Html = "<text x='{x}' y='{row.y}' font-size='{row.size}' textLength='{length}' lengthAdjust='spacingAndGlyphs' xml:space='preserve'>{text}</text>"
  drawn.xml()
}

// Roughly, in a bold font of size 100.
fn usual_width(c: Char) -> Int {
  match c {
    ' ' | 'i' | 'j' | 'l' | 'I' | '.' | ',' | ':' | ';' | '!' | '\'' | '|' | '·' => 31
    'f' | 'r' | 't' | '-' | '(' | ')' => 40
    'm' | 'w' | 'M' | 'W' | '@' | '%' => 90
    'A'..='Z' => 70
    else => 59 * unicode.char_width(c)
  }
}

// Each leg is painted in the color of the keeper who scored it, and uncovered as it's played.
fn strip(played: Match) -> Text {
  var cells = ""
  for leg, frame in played.frames[1..] {
    scorer = scoring.smooth_half(frame)
    fill = scorer.map(half => costumes.color_on(played.sides, half)) else "#4a3f75"
    cells.add("<rect x='{leg * cell_width}' width='{cell_width - 1}' height='14' fill='{fill}'/>")
  }

  progress = film.glide("translate", tick => "{film.frame_at(tick) * cell_width}")
  cover = film.element("rect", "y='-1' width='{width}' height='16' fill='{ink}'", [progress])
  "<g transform='translate({strip_left} {strip_top})'>{cells}\n{cover}</g>\n"
}
