import ./costumes
import ./keepers { Resident }
import ./lineups { versus }
import ./planet { PatchId, patch_count, planet }
import ./viewer

test "the loser ends beside a real tuft, facing it, and the winner ends well away at home" {
  (west, east) = each(
    (Resident.chase, Resident.echo),
    (Resident.wisp, Resident.esther),
    (Resident.esther, Resident.mary),
  )
  played = matches.play(versus(west, east), 1)
  ending = Ending(played)
  (winner, loser) = (ending.outcome.winner, ending.outcome.winner.other())

  to_tuft = tufts.place(ending.tuft) - ending.last_place(loser)
  expect 40.0 < to_tuft.length() < 70.0
  expect (to_tuft.x > 0.0) == ending.loser_faces_right()
  expect (ending.tuft.half == loser) == not played.dusk().is_smooth(loser)

  expect (ending.last_place(winner) - stage.center(winner)).length() < stage.radius
  expect (ending.last_place(winner) - ending.last_place(loser)).length() > 110.0
}

// Whether a keeper who stands with their feet here is in front of the middle of the tuft. A keeper
// is 56 pixels from hand to hand and 80 tall, and the middle of a tuft is 23 above its root.
fn is_in_front(feet: Pixel, tuft: Cowlick) -> Bool {
  middle = tufts.place(tuft) - vec2(0.0, 23.0)
  (middle.x - feet.x).abs() < 28.0 and feet.y - 80.0 < middle.y < feet.y
}

test "the winner doesn't hide the whorl that these days leave where winners like to stand" {
  (west, east, seed) =
    each((Resident.chase, Resident.doodle, 447), (Resident.mary, Resident.doodle, 322))
  played = matches.play(versus(west, east), seed)
  ending = Ending(played)
  feet = ending.last_place(ending.outcome.winner)
  expect not played.dusk().cowlicks.any(tuft => is_in_front(feet, tuft))
}

fn whorl_on(id: PatchId) -> Cowlick {
  Cowlick { kind: :whorl, half: planet.patches[id].half, at: planet.patches[id].at, eyes: [id, id] }
}

test "wherever four tufts are, the winner hides none, and is at home and away from the loser" (
  outcome: Outcome,
  drawn: [PatchId; 3],
) {
  for id in 0..patch_count {
    all_tufts = [drawn[0], drawn[1], drawn[2], id].map(patch => whorl_on(patch))
    ending = Ending { outcome, tuft: all_tufts[0], all_tufts }
    feet = ending.last_place(outcome.winner)
    expect not all_tufts.any(tuft => is_in_front(feet, tuft))
    expect (feet - stage.center(outcome.winner)).length() < stage.radius
    expect (feet - ending.last_place(outcome.winner.other())).length() > 110.0
  }
}

// How wide the ink around a keeper is, unless a part of the costume says otherwise.
const outline = 3.0

// The least y of the keeper of `half`, in the last scene.
fn top_of_keeper(ending: Ending, half: Half) -> F64 {
  who = ending.outcome.sides.on(half)
  is_winner = half == ending.outcome.winner
  drawing = if is_winner { costumes.cheering(who, ink) } else { costumes.sitting(who, ink) }
  ending.last_place(half).y + viewer.top_of(drawing, outline)
}

fn bottom_of_caption(ending: Ending) -> F64 {
  [_, (_, bottom)] = viewer.text_bands(viewer.slide_at(ending.caption(), film.last_tick))
    else panic("the closing caption has two lines")
  bottom
}

test "Sage's hat is below the caption on these days, when she sits by the north pole" {
  ending = Ending(matches.play(versus(:sage, :esther), each(2261, 944)))
  expect ending.outcome.winner == :east
  expect bottom_of_caption(ending) < top_of_keeper(ending, :west)
}
