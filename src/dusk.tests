import ./keepers { Keeper }
import ./matches { Sides }

test "the loser ends beside a real tuft, facing it, and the winner ends well away at home" {
  (west, east) =
    each((Keeper.chase, Keeper.echo), (Keeper.wisp, Keeper.esther), (Keeper.esther, Keeper.mary))
  played = matches.play(Sides { west, east }, 1)
  ending = Ending(played)
  (winner, loser) = (ending.outcome.winner, ending.outcome.winner.other())

  to_tuft = tufts.place(ending.tuft) - ending.last_place(loser)
  expect 40.0 < to_tuft.length() < 70.0
  expect (to_tuft.x > 0.0) == ending.loser_faces_right()
  expect (ending.tuft.half == loser) == not played.dusk().is_smooth(loser)

  expect (ending.last_place(winner) - stage.center(winner)).length() < stage.radius
  expect (ending.last_place(winner) - ending.last_place(loser)).length() > 110.0
}
