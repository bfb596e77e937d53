# The Cowlick That Stayed

Two keepers share a small hairy planet, and each would like their own half to lie flat. They take
turns with the comb, but a hairy ball can't be combed smooth, so the cowlick only slides away,
splits into whorls or gathers itself up again. This command plays every pairing of seven keepers
from both sides, prints the standings, and saves the closest match as an animated SVG.

    stet build                              # writes tmp/main
    tmp/main                                # prints the standings, and saves cowlick.svg
    tmp/main --seed 4                       # another morning, and other whims
    tmp/main esther doodle --out duel.svg   # only these keepers

Open the SVG in a browser. It plays once, for about a minute, and ends at dusk with the loser
sitting beside the tuft. Each dash is one hair, colored by the way that it points. White tufts mark
the cowlicks, and a half has a halo while it's smooth.

| Keeper | Habit |
|-|-|
| esther | always brushes east |
| chase | chases the nearest tuft |
| echo | copies the last stroke |
| wisp | barely touches a hair |
| mary | combs the last stroke backward |
| doodle | draws curls wherever she likes |
| sage | thinks of three strokes, and makes the best |

## The game
The planet has 812 hairs, at the corners of 1,620 triangular patches. If the hair makes a full turn
around a patch, that's a whorl (+1) or, turning the other way, a parting (-1). Two whorls close
together are the great cowlick (+2). A match has 36 strokes, from 06:00 to 18:00, and every five
minutes a half with no cowlick on it earns those minutes. NOTES.md has the finer rules.

## What's proved, and what's only tested
Proved, for every call that returns:
- However the hair lies, the cowlicks total two, and the two halves are never smooth at once.
- Every frame of a match holds just the cowlicks that are found from its own hair. A half is called
  smooth exactly when none of its patches is counted as winding. That those counts match the hair's
  real turning is only tested, against a plain walk around each patch.
- A half scores five minutes for each frame after dawn in which it's smooth. The two scores never
  add up to more than the day, and the winner never has less than the loser.
- Every two entrants play exactly once from each side.
- No match has a smaller margin than the one that's picked as the closest.
- The tuft that's picked for the ending is one of dusk's cowlicks.

Checked as the program is built: east winds twice in all over the bare planet, which the total of
two rests on. Checked at run time: no patch winds twice, and someone was smooth at some time.

Only tested: the comb and the settling of the hair, the keepers' habits, taking turns, adding up the
standings, the same seed giving the same tournament, and all of the printing and drawing.
test/replay.py reads the built program's SVG back, and checks that the tufts match the dashes, the
dashes follow the keepers' strokes, the scores are the closest match's, and the loser sits by a tuft.
