import ./lineups { versus }
import ./stand_ins { cowlick_at }
import ./viewer { slide_at }

fn on_equator(kind: Kind, longitude: F64) -> Cowlick {
  cowlick_at(kind, globe.at_latitude(0.0, longitude))
}

test "a whorl slides to the nearest whorl, or into the great cowlick" {
  whorl = on_equator(:whorl, 60.0)
  heir = on_equator(each(Kind.whorl, Kind.great), 80.0)
  expect slides_to(whorl, [on_equator(:whorl, 20.0), on_equator(:parting, 61.0), heir]) == heir
}

test "a tuft never slides over the border, or a long way" {
  whorl = on_equator(:whorl, 5.0)
  expect slides_to(whorl, [on_equator(:whorl, -5.0), on_equator(:whorl, 90.0)]) == whorl
}

test "a tuft is drawn on its own half's map" {
  expect stage.xy(place(on_equator(:great, -90.0))) == "314 396"
  expect stage.xy(place(on_equator(:whorl, 135.0))) == "1014 396"
}

test "the tufts are each frame's cowlicks, in their own kinds and places, and no others" {
  played = matches.play(versus(:doodle, :chase), 5)
  svg = draw(played)
  for tick in 0..=film.last_tick {
    frame = played.frames[(tick - film.dawn_tick).clamp(0, matches.legs_per_day)]
    drawn = slide_at(svg, tick).split_text("<use ").list()[1..].map(tuft => "{tuft.cut('>').0}")
    expect drawn == frame.cowlicks.map(cowlick => {
      "href='#{cowlick.kind}' transform='translate({stage.xy(place(cowlick))})'"
    })
  }
}

test "the great cowlick stays put until it splits, but follows a single heir" {
  (great, left, right) =
    (on_equator(:great, 90.0), on_equator(:whorl, 65.0), on_equator(:whorl, 110.0))
  expect slides_to(great, [left, right]) == great
  expect slides_to(great, [on_equator(:great, 100.0)]) == on_equator(:great, 100.0)
}
