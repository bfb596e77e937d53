import ./costumes
import ./keepers { Keeper, Resident }
import ./lineups { twin_of, versus }
import ./matches { Sides }
import ./planet { PatchId, patch_count, planet }
import ./replay
import ./stand_ins { cowlick_at }
import ./viewer { Bounds }

test "the loser ends beside a real tuft, facing it, and the winner ends well away at home" {
  (west, east) = each(
    (Resident.chase, Resident.echo),
    (Resident.wisp, Resident.esther),
    (Resident.esther, Resident.mary),
  )
  played = matches.play(versus(west, east), 1)
  ending = Ending(played)
  (winner, loser) = (ending.outcome.winner, ending.outcome.winner.other())

  to_tuft = tufts.place(ending.tuft) - ending.last_place(loser)
  expect 40.0 < to_tuft.length() < 70.0
  expect (to_tuft.x > 0.0) == ending.loser_faces_right()
  expect (ending.tuft.half == loser) == not played.dusk().is_smooth(loser)

  expect (ending.last_place(winner) - stage.center(winner)).length() < stage.radius
  expect (ending.last_place(winner) - ending.last_place(loser)).length() > 110.0
}

// Whether a keeper who stands with their feet here is in front of the middle of the tuft. A keeper
// is 56 pixels from hand to hand and 80 tall, and the middle of a tuft is 23 above its root.
fn is_in_front(feet: Pixel, tuft: Cowlick) -> Bool {
  middle = tufts.place(tuft) - vec2(0.0, 23.0)
  (middle.x - feet.x).abs() < 28.0 and feet.y - 80.0 < middle.y < feet.y
}

test "the winner doesn't hide the whorl that these days leave where winners like to stand" {
  (west, east, seed) =
    each((Resident.chase, Resident.doodle, 447), (Resident.mary, Resident.doodle, 322))
  played = matches.play(versus(west, east), seed)
  ending = Ending(played)
  feet = ending.last_place(ending.outcome.winner)
  expect not played.dusk().cowlicks.any(tuft => is_in_front(feet, tuft))
}

fn whorl_on(id: PatchId) -> Cowlick {
  Cowlick { kind: :whorl, half: planet.patches[id].half, at: planet.patches[id].at, eyes: [id, id] }
}

test "wherever four tufts are, the winner hides none, and is at home and away from the loser" (
  outcome: Outcome,
  drawn: [PatchId; 3],
) {
  for id in 0..patch_count {
    all_tufts = [drawn[0], drawn[1], drawn[2], id].map(patch => whorl_on(patch))
    ending = Ending { outcome, tuft: all_tufts[0], all_tufts }
    feet = ending.last_place(outcome.winner)
    expect not all_tufts.any(tuft => is_in_front(feet, tuft))
    expect (feet - stage.center(outcome.winner)).length() < stage.radius
    expect (feet - ending.last_place(outcome.winner.other())).length() > 110.0
  }
}

// How wide the ink around a keeper is, unless a part of the costume says otherwise.
const outline = 3.0

// The least y of the keeper of `half`, in the last scene.
fn top_of_keeper(ending: Ending, half: Half) -> F64 {
  who = ending.outcome.sides.on(half)
  is_winner = half == ending.outcome.winner
  drawing = if is_winner { costumes.cheering(who, ink) } else { costumes.sitting(who, ink) }
  ending.last_place(half).y + viewer.top_of(drawing, outline)
}

fn closing_lines(ending: Ending) -> (Bounds, Bounds) {
  [first, second] = viewer.text_bounds(viewer.slide_at(ending.caption(), film.last_tick))
    else panic("the closing caption has two lines")
  (first, second)
}

fn bottom_of_caption(ending: Ending) -> F64 { closing_lines(ending).1.bottom }

test "Sage's hat is below the caption on these days, when she sits by the north pole" {
  ending = Ending(matches.play(versus(:sage, :esther), each(2261, 944)))
  expect ending.outcome.winner == :east
  expect bottom_of_caption(ending) < top_of_keeper(ending, :west)
}

// A tuft on each patch, and on each half's north pole, which is the top of its map. The great
// cowlick stands between two patches, and so may be higher than either.
fn tufts_everywhere() -> List<Cowlick> {
  pole = globe.at_latitude(90.0, 0.0)
  List.filled_by(patch_count, id => whorl_on(id))
    + Half.all.map(half => Cowlick { ..cowlick_at(:great, pole), half })
}

test "wherever the tuft is, and whatever the hat, the caption is above it and both keepers" {
  everyone = Resident.all.map(resident => Keeper.resident(resident)) + [twin_of(:echo)]
  who = each(everyone)
  outcome = scoring.judge(matches.play(Sides { west: who, east: who }, 1))
  tallest_tuft = viewer.top_of(tufts.definitions(), outline)
  for tuft in tufts_everywhere() {
    ending = Ending { outcome, tuft, all_tufts: [tuft] }
    bottom = bottom_of_caption(ending)
    expect bottom < tufts.place(tuft).y + tallest_tuft
    for half in Half.all { expect bottom < top_of_keeper(ending, half) }
  }
}

test "the widest names and a tie fit in the picture, in two lines that aren't small or crowded" {
  sides = Sides { west: twin_of(:mary, "WWWWWWWWWW"), east: twin_of(:wisp, "WWWWWWWWWM") }
  played = matches.play(sides, 5)
  ending = Ending(played)
  expect report.verdict(ending.outcome)
    == "They tied on 4h 25m, and WWWWWWWWWW won for being smooth last, after 15 passes of the cowlick."

  picture = viewer.view_box(replay.draw(played))
  (first, second) = closing_lines(ending)
  for line in [first, second] {
    // There's room for a third digit in the count of passes.
    expect picture.holds(Bounds { ..line, left: line.left - 7.0, right: line.right + 7.0 })
    expect line.bottom - line.top > 23.0
  }

  expect first.bottom < second.top
}
