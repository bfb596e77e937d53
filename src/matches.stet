// One match: two keepers take turns at the comb, from dawn to dusk.
import random
import vectors { vec2, vec3 }
import ./coat { Coat, Lie }
import ./comb { Leg, Stroke, legs_per_stroke }
import ./cowlicks { Cowlick }
import ./globe { Half }
import ./guests { Guest, Move }
import ./keepers { Keeper, Resident, View }

// The day runs from 06:00 to 18:00, and the hair is inspected after each leg of each stroke.
pub const dawn_minute = 6 * 60
pub const strokes_per_day = 36
pub const legs_per_day = strokes_per_day * legs_per_stroke
pub const minutes_per_leg = 5

// The planet at one moment.
pub type Frame { pub readonly lie: Lie, pub readonly cowlicks: List<Cowlick> }
  claim cowlicks.total(@cowlicks) == 2
  claim identical(@cowlicks, cowlicks.find(@lie))

pub fn Frame.new(coat: Coat) -> Frame {
  lie = coat.lie()
  Frame { lie, cowlicks: cowlicks.find(lie) }
}

pub fn Frame.is_smooth(self, half: Half) -> Bool { cowlicks.is_smooth(@cowlicks, half) }

// What a half has earned in a day that has had these frames. Dawn itself earns nothing.
pub fn minutes_smooth(frames: [Frame], half: Half) -> Int {
  minutes_per_leg * frames[1..].count(frame => frame.is_smooth(half))
}

pub data Sides { west: Keeper, east: Keeper }

pub fn Sides.on(self, half: Half) -> read Keeper {
  if half == :west { @west } else { @east }
}

// All that happened in a match. `frames[0]` is dawn, and `frames[n]` is the end of the nth leg.
pub type Match {
  pub readonly sides: Sides,
  pub readonly strokes: List<Stroke>,
  pub readonly frames: List<Frame>,

  // The coat that each frame is a picture of. Only proofs see it, so it takes no room.
  coats: ProofOnly<List<Coat>>,
}
  claim @strokes.size == strokes_per_day and @frames.size == legs_per_day + 1
  claim are_pictures(@frames, @coats) and follow_strokes(@coats, @strokes)

// The west wakes up with the cowlick, and so goes first.
pub fn whose_turn(turn: Int) -> Half {
  if turn % 2 == 0 { :west } else { :east }
}

// The great cowlick, somewhere well inside the west half.
fn dawn_coat(seed: Int) -> Coat {
  claim cowlicks.find(result.lie()) is [only] and only.kind == :great and only.half == :west

  var rng = random.new(seed)
  loop {
    at = Half.west.to_globe(vec2(rng.float() - 0.5, rng.float() - 0.5) * 0.8)
    toward = at.cross(vec3(rng.normal(), rng.normal(), rng.normal()))
    coat = Coat.with_great_cowlick(at, globe.surface_above(toward))

    // About one in 2,400 falls among the hairs so awkwardly that they show it as a tangle.
    if cowlicks.find(coat.lie()) is [Cowlick { kind: :great, half: :west, .. }] { return coat }
  }
}

// The coat after one leg of a stroke.
fn pulled(take coat: Coat, stroke: Stroke, half: Half, leg: Leg) -> Coat {
  stroke.pull(edit coat, half, leg)
  coat
}

// Each turn has a whim of its own, which is the same in every match.
fn choice(keeper: Keeper, view: View, seed: Int, turn: Int) -> Stroke {
  var whim = random.stream(seed, turn)
  keeper.choose(view, edit whim)
}

// Wherever they stand, a guest whose only rule is `always: like sage` makes Sage's very stroke, and
// their opponent can't tell them from her.
pub proof fn twins_choose_alike(
  twin: Frozen<Guest>,
  resident: Resident,
  view: View,
  seed: Int,
  turn: Int,
) {
  require twin.rules.is_empty() and twin.always == [Move.like(resident)]

  claim if choice(:guest(twin), view, seed, turn) returns copied
      and choice(:resident(resident), view, seed, turn) returns real {
    identical(copied, real)
  }

  claim Keeper.guest(twin).taken_for() == Keeper.resident(resident).taken_for()
}

pub fn play(sides: Sides, seed: Int) -> Match {
  claim result.sides == sides

  // The morning's hair depends on the seed alone.
  claim identical(result.coats[0], dawn_coat(seed))

  // The day begins with the great cowlick in the west, and no other tuft anywhere.
  claim result.frames[0].cowlicks is [only] and only.kind == :great and only.half == :west

  // The keepers take turns, one stroke each.
  claim every turn in 0..strokes_per_day {
    was_chosen(turn, sides, seed, result.strokes, result.coats, result.frames)
  }

  var coat = dawn_coat(seed)
  var strokes = List<Stroke>(), frames: List<Frame> = [Frame(coat)]
  spec var coats: List<Coat> = [coat]
  for turn in 0..strokes_per_day {
    invariant strokes.size == turn and frames.size == turn * legs_per_stroke + 1
    invariant are_pictures(frames, coats) and follow_strokes(coats, strokes)
    invariant identical(coats[0], dawn_coat(seed)) and identical(coats[coats.size - 1], coat)
    invariant every earlier in 0..turn { was_chosen(earlier, sides, seed, strokes, coats, frames) }

    half = whose_turn(turn)
    now = frames[turn * legs_per_stroke]
    view = View {
      half,
      coat,
      cowlicks: now.cowlicks,
      last_stroke: strokes.last(),
      strokes_made: turn / 2,
      lead: minutes_smooth(frames, half) - minutes_smooth(frames, half.other()),
      opponent: sides.on(half.other()).taken_for(),
    }

    stroke = choice(sides.on(half), view, seed, turn)
    strokes.push(stroke)
    for leg in 0..legs_per_stroke {
      invariant frames.size == turn * legs_per_stroke + leg + 1
      invariant are_pictures(frames, coats) and follow_strokes(coats, strokes)
      invariant identical(coats[0], dawn_coat(seed)) and identical(coats[coats.size - 1], coat)
      invariant every made in 0..turn + 1 { was_chosen(made, sides, seed, strokes, coats, frames) }

      coat = pulled(coat, stroke, half, leg)
      frames.push(Frame(coat))
      spec coats = coats + [coat]
    }
  }

  Match { sides, strokes, frames, coats: proof_only(coats) }
}

spec fn are_pictures(frames: [Frame], coats: [Coat]) -> Bool {
  frames.size == coats.size and every n, frame in frames { frame.lie == coats[n].lie() }
}

// Each coat is the one before it, after the next leg of a stroke. The first stroke is made on the
// west half, the second on the east, and so on.
spec fn follow_strokes(coats: [Coat], strokes: [Stroke]) -> Bool {
  if coats.size > strokes.size * legs_per_stroke + 1 { return false }
  every n in 0..coats.size - 1 {
    (turn, leg) = (n / legs_per_stroke, n % legs_per_stroke)
    half: Half = if turn % 2 == 0 { :west } else { :east }
    identical(coats[n + 1], pulled(coats[n], strokes[turn], half, leg))
  }
}

// The stroke is the choice of the keeper whose turn it was, who saw the coat as it then lay, its
// real cowlicks, the stroke before, how many they had made, the score so far and their opponent.
spec fn was_chosen(
  turn: Int,
  sides: Sides,
  seed: Int,
  strokes: [Stroke],
  coats: [Coat],
  frames: [Frame],
) -> Bool {
  if not 0 <= turn < strokes_per_day or frames.size != coats.size { return false }
  stroke = strokes.get(turn) else return false
  coat = coats.get(turn * legs_per_stroke) else return false
  (half, keeper) = if turn % 2 == 0 { (Half.west, sides.west) } else { (Half.east, sides.east) }
  (found, last_stroke) = (cowlicks.find(coat.lie()), strokes.get(turn - 1))
  scored = frames[1..turn * legs_per_stroke + 1]
  lead = 5 * scored.count(frame => frame.is_smooth(half))
    - 5 * scored.count(frame => frame.is_smooth(half.other()))
  opponent = (if turn % 2 == 0 { sides.east } else { sides.west }).taken_for()
  view = View { half, coat, cowlicks: found, last_stroke, strokes_made: turn / 2, lead, opponent }
  identical(stroke, choice(keeper, view, seed, turn))
}

pub fn Match.dusk(self) -> Frame { @frames[legs_per_day] }
