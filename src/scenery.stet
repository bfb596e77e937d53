// The sky, which goes from dawn to dusk, and the ground under the fur.
import math { pi }
import random
import vectors { vec2 }
import ./film { Cue, Tick }
import ./globe { Half }
import ./matches { Match }
import ./stage { bottom, height, highest_star, ink, radius, top, width }

// Dawn, morning, afternoon, sunset and dusk.
const sky_colors: List<Cue> = [
  Cue { tick: 0, value: "#ffc9b0" },
  Cue { tick: film.dawn_tick + 20, value: "#aee6f7" },
  Cue { tick: film.dusk_tick - 36, value: "#8fd8f5" },
  Cue { tick: film.dusk_tick - 16, value: "#ffd08a" },
  Cue { tick: film.dusk_tick - 4, value: "#f58f8b" },
  Cue { tick: film.dusk_tick + 4, value: "#6a4c9c" },
  Cue { tick: film.last_tick, value: "#54408c" },
]

pub fn sky() -> Text {
  fill = film.fade("fill", sky_colors)
  backdrop = film.element("rect", "y='{top}' width='{width}' height='{height}'", [fill])
  sun = film.element("circle", "r='44' fill='#ffe45e'", [
    film.glide("translate", tick => sun_at(tick)),
  ])
  "{backdrop}\n{stars()}\n{sun}\n"
}

// It rises in the east and sets behind the scoreboard, on a squarish arch that clears the maps.
fn sun_at(tick: Tick) -> Text {
  angle = pi * (F64(tick) + 4.0) / F64(film.dusk_tick + 6)
  way = vec2(angle.cos(), -angle.sin())
  arch = way / (way.x.powi(6) + way.y.powi(6)).pow(1.0 / 6.0)
  stage.xy(vec2(F64(width) / 2.0 + 570.0 * arch.x, F64(stage.horizon) + 650.0 * arch.y))
}

fn stars() -> Text {
  var rng = random.new(2)
  dots = List.filled_by(90, _ => {
    (x, y) = (rng.below(width), highest_star + rng.below(bottom - highest_star))
    "<circle cx='{x}' cy='{y}' r='{1 + rng.below(2)}'/>"
  })

  coming_out = [
    Cue { tick: 0, value: "0" },
    Cue { tick: film.dusk_tick, value: "0" },
    Cue { tick: film.last_tick, value: "0.9" },
  ]
  film.element("g", "fill='{stage.paper}'", [film.fade("opacity", coming_out)], dots.join(""))
}

// A dark disc with a furry edge, which has a halo while the half is smooth and the sun is up.
pub fn ground(played: Match, half: Half) -> Text {
  is_lit = film.cut("display", tick => {
    is_smooth = played.frames[film.frame_at(tick)].is_smooth(half)
    if is_smooth and tick <= film.dusk_tick { "inline" } else { "none" }
  })

  halo = film.element("circle", "r='{radius + 29.0}' fill='{stage.paper}'", [is_lit])
  """
    <g transform='translate({stage.xy(stage.center(half))})'>{halo}
    <circle r='{radius + 9.0}' fill='{ink}'/>
    <path d='{fringe()}' stroke='{ink}' stroke-width='8' stroke-linecap='round'/></g>

    """
}

// Short, leaning hairs all around the rim.
fn fringe() -> Text {
  var rng = random.new(1), hairs = ""
  for step in 0..120 {
    angle = (3.0 * F64(step)).to_radians()
    lean = angle + 0.04 * rng.float() - 0.01
    root = vec2(angle.cos(), angle.sin()) * radius
    tip = vec2(lean.cos(), lean.sin()) * (radius + 12.0 + 8.0 * rng.float())
    hairs.add("M{stage.xy(root)}L{stage.xy(tip)}")
  }

  hairs
}
