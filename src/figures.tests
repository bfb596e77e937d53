import ./matches { Sides }

test "each keeper is at every step of their own strokes on time, and has the only comb" {
  played = matches.play(Sides { west: :doodle, east: :chase }, 5)
  for turn, stroke in played.strokes {
    half: Half = if turn % 2 == 0 { :west } else { :east }
    for step, spot in stroke.path {
      tick = film.dawn_tick + turn * legs_per_stroke + step
      expect place_at(played, half, tick) == stage.pixel(half, spot)
      if step < legs_per_stroke {
        expect comb_at(played, half, tick) != "" and comb_at(played, half.other(), tick) == ""
      }
    }
  }
}

test "nobody combs before dawn or after dusk" {
  played = matches.play(Sides { west: :wisp, east: :echo }, 5)
  for tick in [0, film.dawn_tick - 1, film.dusk_tick, film.last_tick] {
    expect trail(played, tick) == ""
    expect Half.all.all(half => comb_at(played, half, tick) == "")
  }
}
