import ./lineups { versus }

test "the day is twelve hours long" { expect legs_per_day * minutes_per_leg == 12 * 60 }

test "dawn finds the great cowlick alone in the west" (seed: Int) {
  expect Frame(dawn_coat(seed)).cowlicks.map(found => (found.kind, found.half)) == [(:great, :west)]
}

test "dawn finds it alone even where these seeds first put it, on hairs that would tangle it" {
  dawn = play(versus(:echo, :wisp), each(2137, 2346, 13130)).frames[0]
  expect dawn.cowlicks.map(found => (found.kind, found.half)) == [(:great, :west)]
}

test "Doodle's opening curl is centered on the cowlick, unless the morning was drawn again" {
  (seed, is_centered) = each((each(1..=3), true), (each(2137, 2346, 13130), false))
  played = play(versus(:doodle, :echo), seed)
  path = played.strokes[0].path
  cowlick = Half.west.to_map(played.frames[0].cowlicks[0].at)
  expect ((path[0].mix(path[legs_per_stroke], 0.5) - cowlick).length() < 0.1) == is_centered
}

test "the keepers take turns, west first" {
  played = play(versus(:wisp, :esther), 1)
  for turn, stroke in played.strokes {
    expect stroke.touch == if turn % 2 == 0 { :light } else { :firm }
  }
}

test "Echo's every stroke is the one before it" {
  played = play(versus(:chase, :echo), 1)
  for turn in 1..strokes_per_day by 2 { expect played.strokes[turn] == played.strokes[turn - 1] }
}

test "the recorded strokes alone lead to every recorded frame" {
  played = play(versus(:esther, :chase), 2)
  var coat = dawn_coat(2), half = Half.west, frames: List<Frame> = [Frame(coat)]
  for stroke in played.strokes {
    for leg in 0..legs_per_stroke {
      stroke.pull(edit coat, half, leg)
      frames.push(Frame(coat))
    }

    half = half.other()
  }

  expect frames == played.frames
}

test "in a day's play, the cowlick changes halves, splits and gathers itself up again" {
  frames = play(versus(:chase, :echo), 1).frames
  expect Half.all.all(half => frames.any(frame => frame.is_smooth(half)))
  expect frames.any(frame => frame.cowlicks.any(found => found.kind == :parting))

  split = frames.find_where(frame => frame.cowlicks.size > 1) else panic("it never split")
  expect frames[split..].any(frame => frame.cowlicks.size == 1)
}

test "the morning's hair changes with the seed, and not with who plays" {
  dawn = play(versus(:chase, :echo), 1).frames[0]
  expect play(versus(:wisp, :chase), 1).frames[0] == dawn
  expect play(versus(:chase, :echo), 2).frames[0] != dawn
}

test "a keeper has a new whim on every turn" {
  strokes = play(versus(:doodle, :esther), 1).strokes
  expect strokes.all(stroke => strokes.count(other => other == stroke) == 1)
}
