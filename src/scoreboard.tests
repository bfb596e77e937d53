import ./lineups { twin_of }
import ./stand_ins { cowlick_at }
import ./viewer

test time_of_day {
  0            => "06:00"
  13           => "07:05"
  legs_per_day => "18:00"
}

fn counted(kinds: [Kind]) -> Text {
  count_out(kinds.map(kind => cowlick_at(kind, globe.at_latitude(0.0, -90.0))))
}

test counted {
  [:great]                             => "1 great cowlick = 2"
  [:whorl, :whorl]                     => "2 whorls = 2"
  [:parting, :whorl, :great]           => "1 great cowlick + 1 whorl − 1 parting = 2"
  [:great, :parting, :great, :parting] => "2 great cowlicks − 2 partings = 2"
}

fn guest_words(half: Half, row: Row, text: Str) -> Text {
  side_words(twin_of(:echo), half, row, text)
}

test "a guest's words stay on their own side, however wide they are" {
  (half, row) = (each(Half.all), each(score_row, habit_row))
  drawn = guest_words(half, row, each("W", "i", "a", "世", "\u{fdfd}").repeat(each(1, 20, 33, 45)))
  [x, length] = ["x", "textLength"].filter_map(attribute => viewer.number(drawn, attribute))
    else panic("a guest's words have a place and a length")
  (left, right) = if half == :west { (0, 600 - row.gap) } else { (600 + row.gap, 1200) }
  expect x == x.round() and length == length.round()
  expect length > 0.0 and F64(left) <= x - length / 2.0 and x + length / 2.0 <= F64(right)
}

test "a guest's habit can't be taken for markup, and keeps its spaces" {
  expect guest_words(:west, habit_row, "<g>  & ]]>")
    .ends_with(" xml:space='preserve'>&lt;g&gt;  &amp; ]]&gt;</text>")
}
