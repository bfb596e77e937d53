test time_of_day {
  0            => "06:00"
  13           => "07:05"
  legs_per_day => "18:00"
}

fn counted(kinds: [Kind]) -> Text {
  count_out(kinds.map(kind => Cowlick {
    kind,
    half: :west,
    at: globe.at_latitude(0.0, -90.0),
    eyes: [0, 0],
  }))
}

test counted {
  [:great]                             => "1 great cowlick = 2"
  [:whorl, :whorl]                     => "2 whorls = 2"
  [:parting, :whorl, :great]           => "1 great cowlick + 1 whorl − 1 parting = 2"
  [:great, :parting, :great, :parting] => "2 great cowlicks − 2 partings = 2"
}
