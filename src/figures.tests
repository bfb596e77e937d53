import ./lineups { versus }
import ./viewer { glide_values }

test "each keeper is at every step of their own strokes on time, and has the only comb" {
  played = matches.play(versus(:doodle, :chase), 5)
  for turn, stroke in played.strokes {
    half: Half = if turn % 2 == 0 { :west } else { :east }
    for step, spot in stroke.path {
      tick = film.dawn_tick + turn * legs_per_stroke + step
      expect place_at(played, half, tick) == stage.pixel(half, spot)
      if step < legs_per_stroke {
        expect comb_at(played, half, tick) != "" and comb_at(played, half.other(), tick) == ""
      }
    }
  }
}

test "nobody combs before dawn or after dusk" {
  played = matches.play(versus(:wisp, :echo), 5)
  for tick in [0, film.dawn_tick - 1, film.dusk_tick, film.last_tick] {
    expect trail(played, tick) == ""
    expect Half.all.all(half => comb_at(played, half, tick) == "")
  }
}

fn pixels_of(played: Match, turn: Int) -> List<Text> {
  half: Half = if turn % 2 == 0 { :west } else { :east }
  played.strokes[turn].path.map(spot => stage.xy(stage.pixel(half, spot)))
}

test "the trail is the stroke that's being made, for as long as it takes" {
  played = matches.play(versus(:doodle, :chase), 5)
  for leg in 0..matches.legs_per_day {
    points = pixels_of(played, leg / 4).join(" ")
    expect trail(played, film.dawn_tick + leg).starts_with("<polyline points='{points}' ")
  }
}

test "the drawn keepers go along every one of their real strokes" {
  played = matches.play(versus(:doodle, :chase), 5)
  for half in Half.all {
    places = glide_values(keeper(played, Ending(played), half))
    for turn in Int(half)..strokes_per_day by 2 {
      start = film.dawn_tick + turn * 4
      expect places[start..start + 5] == pixels_of(played, turn)
    }
  }
}

test "a comb is its keeper's, is as wide as their touch, and faces the way that it's going" {
  played = matches.play(versus(:doodle, :wisp), 5)
  for leg in 0..matches.legs_per_day {
    (half, comb) = if leg / 4 % 2 == 0 {
      (Half.west, costumes.comb("#9be564", 108))
    } else {
      (Half.east, costumes.comb("#e3d5ff", 24))
    }

    path = played.strokes[leg / 4].path
    way = path[leg % 4 + 1] - path[leg % 4]
    clockwise = (-way.y).atan2(way.x).to_degrees().round().to_int() else panic("it's finite")
    expect comb_at(played, half, film.dawn_tick + leg)
      == "<g transform='rotate({clockwise})'>{comb}</g>"
  }
}
