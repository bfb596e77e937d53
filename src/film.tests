test frame_at {
  0             => 0
  dawn_tick     => 0
  dawn_tick + 1 => 1
  dusk_tick     => legs_per_day
  last_tick     => legs_per_day
}

test "a cut lists only the changes, and rests on the last" {
  track = cut("fill", tick => if tick < 40 { "red" } else { "blue" })
  expect track.attribute == "fill='blue'"
  expect track.animation.contains("values='red;blue' keyTimes='0;0.25' dur='56s' fill='freeze'")
}

test "a glide has a value for every tick, and rests on the last" {
  track = glide("rotate", tick => "{tick}")
  expect track.attribute == "transform='rotate(160)'"
  expect track.animation.contains("values='0;1;2;") and track.animation.count(";") == last_tick
}

test "each slide is shown from its own tick until the next one's" {
  [first, second] = slides(tick => ["a", "", "b", "b", "b"][tick / 40]).lines() else panic("two")
  expect first.starts_with("<g display='none'>") and first.ends_with(">a</g>")
  expect first.contains("values='inline;none' keyTimes='0;0.25'")
  expect second.starts_with("<g display='inline'>") and second.ends_with(">b</g>")
  expect second.contains("values='none;inline' keyTimes='0;0.5'")
}
