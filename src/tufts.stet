// Draws a tuft that stands up wherever a cowlick was found.
import ./cowlicks { Cowlick, Kind }
import ./film
import ./globe
import ./matches { Match }
import ./stage { Pixel, ink }

// A cowlick that has gone further than this in one leg, in degrees, is shown jumping there.
const longest_slide = 50.0

table strands(kind: Kind) -> Str {
  :whorl   => "M0 0C-8-20-8-46 9-46C22-46 23-30 12-30M0 0C-4-12-12-24-21-25M0 0C4-10 12-17 21-15"
  :parting => "M-4 0Q-6-26-25-28M4 0Q6-26 25-28"
  :great   => "M0 0C-12-30-8-72 14-72C33-71 32-48 18-48M0 0C-14-14-16-50-33-46C-43-42-38-30-31-31M0 0C6-24 22-40 37-31C44-25 39-16 32-18M0 0Q-12-14-28-12"
}

// One drawing of each kind, swaying, with its root at the origin.
pub fn definitions() -> Text {
  Kind.all
    .map(kind => """
      <g id='{kind}' fill='none' stroke-linecap='round'>
      <animateTransform attributeName='transform' type='skewX' values='-8;8;-8' dur='1.4s' repeatCount='40'/>
      <path d='{strands(kind)}' stroke='{ink}' stroke-width='12'/>
      <path d='{strands(kind)}' stroke='#fff' stroke-width='5.5'/>
      </g>

      """)
    .join("")
}

pub fn draw(played: Match) -> Text {
  pictures = film.slides(tick => {
    now = played.frames[film.frame_at(tick)].cowlicks
    next = played.frames[film.frame_at(min(tick + 1, film.last_tick))].cowlicks
    now.map(cowlick => tuft(cowlick, slides_to(cowlick, next), tick)).join("")
  })

  "<g id='tufts'>\n{pictures}</g>\n"
}

pub fn place(cowlick: Cowlick) -> Pixel {
  stage.pixel(cowlick.half, cowlick.half.to_map(cowlick.at))
}

// Which of the next frame's cowlicks this one seems to become. That may be itself.
fn slides_to(cowlick: Cowlick, next: [Cowlick]) -> Cowlick {
  heirs = next.filter(other => {
    other.half == cowlick.half
      and other.kind.count.sign() == cowlick.kind.count.sign()
      and globe.degrees_between(other.at, cowlick.at) < longest_slide
  })

  // The great cowlick stays put until it splits.
  if cowlick.kind == :great and heirs.size > 1 { return cowlick }
  heirs.min_by(other => globe.degrees_between(other.at, cowlick.at)) else cowlick
}

fn tuft(cowlick: Cowlick, heir: Cowlick, tick: film.Tick) -> Text {
  (from, to) = (stage.xy(place(cowlick)), stage.xy(place(heir)))
  slide = if from == to {
    ""
  } else {
    "<animateTransform attributeName='transform' type='translate' to='{to}' from='{from}' "
      + "begin='{film.seconds(tick)}' dur='{film.seconds(1)}' fill='freeze'/>"
  }

  "<use href='#{cowlick.kind}' transform='translate({from})'>{slide}</use>"
}
