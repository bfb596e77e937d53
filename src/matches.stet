// One match: two keepers take turns at the comb, from dawn to dusk.
import random
import vectors { vec2, vec3 }
import ./coat { Coat, Lie }
import ./comb { Stroke, legs_per_stroke }
import ./cowlicks { Cowlick }
import ./globe { Half }
import ./keepers { Keeper, View }

// The day runs from 06:00 to 18:00, and the hair is inspected after each leg of each stroke.
pub const dawn_minute = 6 * 60
pub const strokes_per_day = 36
pub const legs_per_day = strokes_per_day * legs_per_stroke
pub const minutes_per_leg = 5

// The planet at one moment.
pub type Frame { pub readonly lie: Lie, pub readonly cowlicks: List<Cowlick> }
  claim cowlicks.total(@cowlicks) == 2
  claim identical(@cowlicks, cowlicks.find(@lie))

pub fn Frame.new(coat: Coat) -> Frame {
  lie = coat.lie()
  Frame { lie, cowlicks: cowlicks.find(lie) }
}

pub fn Frame.is_smooth(self, half: Half) -> Bool { cowlicks.is_smooth(@cowlicks, half) }

pub data Sides { west: Keeper, east: Keeper }

pub fn Sides.on(self, half: Half) -> Keeper {
  if half == :west { @west } else { @east }
}

// All that happened in a match. `frames[0]` is dawn, and `frames[n]` is the end of the nth leg.
pub type Match {
  pub readonly sides: Sides,
  pub readonly strokes: List<Stroke>,
  pub readonly frames: List<Frame>,
}
  claim @strokes.size == strokes_per_day and @frames.size == legs_per_day + 1

// The west wakes up with the cowlick, and so goes first.
pub fn whose_turn(turn: Int) -> Half {
  if turn % 2 == 0 { :west } else { :east }
}

// The great cowlick, somewhere well inside the west half.
fn dawn_coat(seed: Int) -> Coat {
  var rng = random.new(seed)
  at = Half.west.to_globe(vec2(rng.float() - 0.5, rng.float() - 0.5) * 0.8)
  toward = at.cross(vec3(rng.normal(), rng.normal(), rng.normal()))
  Coat.with_great_cowlick(at, globe.surface_above(toward))
}

pub fn play(sides: Sides, seed: Int) -> Match {
  claim result.sides == sides

  var coat = dawn_coat(seed)
  var strokes = List<Stroke>(), frames: List<Frame> = [Frame(coat)]
  for turn in 0..strokes_per_day {
    half = whose_turn(turn)
    now = frames[turn * legs_per_stroke]
    view = View { half, coat, cowlicks: now.cowlicks, last_stroke: strokes.last() }
    var whim = random.stream(seed, turn)
    stroke = sides.on(half).choose(view, edit whim)
    for leg in 0..legs_per_stroke {
      stroke.pull(edit coat, half, leg)
      frames.push(Frame(coat))
    }

    strokes.push(stroke)
  }

  Match { sides, strokes, frames }
}

pub fn Match.dusk(self) -> Frame { @frames[legs_per_day] }
