// Draws the keepers riding their combs along the strokes that they really made.
import ./comb { Stroke, Touch, legs_per_stroke }
import ./costumes
import ./dusk { Ending }
import ./film { Tick }
import ./globe { Half }
import ./matches { Match, strokes_per_day, whose_turn }
import ./stage { Pixel, ink, paper }

table comb_span(touch: Touch) -> Int {
  :firm  => 108
  :light => 24
}

pub fn draw(played: Match, ending: Ending) -> Text {
  keepers = Half.all.map(half => keeper(played, ending, half))
  """
    <g id='figures' stroke='{ink}' stroke-width='3' stroke-linecap='round' stroke-linejoin='round'>
    {film.slides(tick => trail(played, tick))}{keepers.join("")}</g>

    """
}

// The stroke that's being made from `tick` until the next, if it's daytime.
fn turn_at(tick: Tick) -> Int? {
  if film.dawn_tick <= tick < film.dusk_tick { film.frame_at(tick) / legs_per_stroke } else { none }
}

fn step_of(played: Match, turn: Int, step: Int) -> Pixel {
  stage.pixel(whose_turn(turn), played.strokes[turn].path[step])
}

// The whole of the current stroke, as a dotted line.
fn trail(played: Match, tick: Tick) -> Text {
  turn = turn_at(tick) else return ""
  points = List.filled_by(legs_per_stroke + 1, step => stage.xy(step_of(played, turn, step)))
  "<polyline points='{points.join(" ")}' fill='none' stroke='{paper}' stroke-width='6' "
    + "stroke-dasharray='0 12'/>"
}

// Keepers follow their own strokes, and walk to the start of the next while the other one combs.
fn place_at(played: Match, half: Half, tick: Tick) -> Pixel {
  legs = film.frame_at(tick)
  (turn, step) = (legs / legs_per_stroke, legs % legs_per_stroke)
  if turn < strokes_per_day and whose_turn(turn) == half { return step_of(played, turn, step) }

  last_turn = if whose_turn(turn) == half { turn - 2 } else { turn - 1 }
  if last_turn < 0 { return step_of(played, 1, 0) }
  from = step_of(played, last_turn, legs_per_stroke)
  if last_turn + 2 >= strokes_per_day { return from }
  from.mix(step_of(played, last_turn + 2, 0), F64(step) / F64(legs_per_stroke))
}

fn keeper(played: Match, ending: Ending, half: Half) -> Text {
  places = List.filled_by(film.last_tick + 1, tick => {
    place_at(played, half, tick).mix(ending.last_place(half), dusk.progress(tick))
  })

  moving = film.glide("translate", tick => stage.xy(places[tick]))
  combs = film.slides(tick => comb_at(played, half, tick))
  poses = film.slides(tick => pose_at(ending, half, tick, places))
  "{film.element("g", "id='{half}'", [moving], "\n{combs}{poses}")}\n"
}

fn pose_at(ending: Ending, half: Half, tick: Tick, places: [Pixel]) -> Text {
  who = ending.outcome.sides.on(half)
  color = costumes.color_on(ending.outcome.sides, half)
  if tick < dusk.seated_tick {
    facing(places[tick + 1].x >= places[tick].x, costumes.standing(who, color))
  } else if half == ending.outcome.winner {
    costumes.cheering(who, color)
  } else {
    facing(ending.loser_faces_right(), costumes.sitting(who, color))
  }
}

fn facing(is_right: Bool, drawing: Str) -> Text {
  if is_right { drawing } else { "<g transform='scale(-1 1)'>{drawing}</g>" }
}

fn comb_at(played: Match, half: Half, tick: Tick) -> Text {
  turn = turn_at(tick) else return ""
  if whose_turn(turn) != half { return "" }
  leg = film.frame_at(tick) % legs_per_stroke
  bearing = stage.bearing(step_of(played, turn, leg + 1) - step_of(played, turn, leg))
  color = costumes.color_on(played.sides, half)
  drawing = costumes.comb(color, comb_span(played.strokes[turn].touch))
  "<g transform='rotate({bearing})'>{drawing}</g>"
}
