fn on_equator(kind: Kind, longitude: F64) -> Cowlick {
  at = globe.at_latitude(0.0, longitude)
  Cowlick { kind, half: globe.half_at(at), at, eyes: [0, 0] }
}

test "a whorl slides to the nearest whorl, or into the great cowlick" {
  whorl = on_equator(:whorl, 60.0)
  heir = on_equator(each(Kind.whorl, Kind.great), 80.0)
  expect slides_to(whorl, [on_equator(:whorl, 20.0), on_equator(:parting, 61.0), heir]) == heir
}

test "a tuft never slides over the border, or a long way" {
  whorl = on_equator(:whorl, 5.0)
  expect slides_to(whorl, [on_equator(:whorl, -5.0), on_equator(:whorl, 90.0)]) == whorl
}

test "a tuft is drawn on its own half's map" {
  expect stage.xy(place(on_equator(:great, -90.0))) == "314 396"
  expect stage.xy(place(on_equator(:whorl, 135.0))) == "1014 396"
}
