// Dusk: the winner cheers, and the loser walks over to the tuft and sits down beside it.
import vectors { vec2 }
import ./cowlicks { Cowlick }
import ./film { Tick }
import ./globe { Half }
import ./matches { Match }
import ./report
import ./scoring { Outcome }
import ./stage { Pixel, ink, paper }
import ./tufts

// The keepers walk from dusk until this tick.
pub const seated_tick = film.dusk_tick + 7

// How far from the tuft's root the loser sits, in pixels.
const elbow_room = 66.0

// Where the winner would like to cheer, best first, on the map's side that's away from the loser.
// They're far enough apart that one tuft can crowd only one of them.
const cheering_spots = [
  vec2(0.45, -0.1),
  vec2(0.8, -0.1),
  vec2(0.45, 0.4),
  vec2(0.8, 0.4),
  vec2(0.45, -0.6),
]

pub data Ending {
  outcome: Outcome,
  tuft: Cowlick,  // The one that the loser sits beside.
  all_tufts: List<Cowlick>,
}

// The tuft is the one nearest the middle of the loser's half. If that half happens to be smooth at
// dusk, the loser crosses the border to reach it.
pub fn Ending.new(played: Match) -> Ending {
  claim result.outcome == scoring.judge(played)
  claim identical(result.all_tufts, played.frames[played.frames.size - 1].cowlicks)
  claim any cowlick in played.frames[played.frames.size - 1].cowlicks {
    identical(cowlick, result.tuft)
  }

  // No tuft is further into the loser's half.
  claim every other in played.frames[played.frames.size - 1].cowlicks {
    loser: Half = if result.outcome.winner == :west { :east } else { :west }
    not (loser.depth(other.at) > loser.depth(result.tuft.at))
  }

  outcome = scoring.judge(played)
  all_tufts = played.dusk().cowlicks
  Ending { outcome, tuft: cowlicks.nearest(all_tufts, outcome.winner.other()), all_tufts }
}

// The loser sits on the side of the tuft that's toward the middle of its map.
pub fn Ending.loser_faces_right(self) -> Bool { tufts.place(@tuft).x > stage.center(@tuft.half).x }

fn Ending.seat(self) -> Pixel {
  tufts.place(@tuft) + vec2(if @loser_faces_right() { -elbow_room } else { elbow_room }, 2.0)
}

// Where the keeper of `half` ends up. The winner keeps well clear of the loser, and out of the way
// of the tufts unless every spot has one.
pub fn Ending.last_place(self, half: Half) -> Pixel {
  if half != @outcome.winner { return @seat() }
  side = if @seat().x > stage.center(half).x { -1.0 } else { 1.0 }
  places = cheering_spots.map(spot => stage.pixel(half, vec2(side * spot.x, spot.y)))
  places.first_where(feet => not @all_tufts.any(tuft => crowds(tuft, feet))) else places[0]
}

// Rough sizes in pixels, from the drawings in costumes.stet and tufts.stet. A reach is to either
// side. The keeper is cheering, with a low hat, and the tuft is a whorl, less its strands' tips.
const keeper_reach = 28.0
const keeper_height = 80.0
const tuft_reach = 16.0
const tuft_height = 46.0

// Whether the tuft would be partly behind a keeper who stood here.
fn crowds(tuft: Cowlick, feet: Pixel) -> Bool {
  root = tufts.place(tuft) - feet
  root.x.abs() < keeper_reach + tuft_reach and -keeper_height < root.y < tuft_height
}

// How much of the last walk is done by `tick`, from 0 to 1.
pub fn progress(tick: Tick) -> F64 {
  (F64(tick - film.dusk_tick) / F64(seated_tick - film.dusk_tick)).clamp(0.0, 1.0)
}

// Dims the fur, apart from a pool of light around the loser and the tuft.
pub fn Ending.nightfall(self) -> Text {
  pool = stage.xy(@seat().mix(tufts.place(@tuft), 0.4) - vec2(0.0, 22.0))
  sky = "M0 {stage.top}H{stage.width}V{stage.horizon}H0Z"
  shade = "{sky}M{pool}m-95 0a95 95 0 0 0 190 0a95 95 0 0 0-190 0"
  darkening = film.fade("opacity", [
    film.Cue { tick: 0, value: "0" },
    film.Cue { tick: film.dusk_tick, value: "0" },
    film.Cue { tick: seated_tick, value: "0.4" },
    film.Cue { tick: film.last_tick, value: "0.4" },
  ])

  "{film.element("path", "d='{shade}' fill='{ink}' fill-rule='evenodd'", [darkening])}\n"
}

// The title, which gives way to the result. stage.stet keeps the room for both.
pub fn Ending.caption(self) -> Text {
  loser = @outcome.sides.on(@outcome.winner.other()).title()
  film.slides(tick => {
    if tick < film.dusk_tick {
      "<g fill='{ink}'>{stage.title_line.draw("The Cowlick That Stayed")}</g>"
    } else if tick < seated_tick {
      ""
    } else {
      sits = stage.loser_line.draw("{loser} sits down beside the tuft.")
      "<g fill='{paper}'>{sits}{stage.verdict_line.draw(report.verdict(@outcome))}</g>"
    }
  })
}
