# The Cowlick That Stayed

Two keepers share a small hairy planet, and each would like their own half to lie flat. They take
turns with the comb, but a hairy ball can't be combed smooth, so the cowlick only slides away,
splits into whorls or gathers itself up again. This command plays every pairing of seven keepers
from both sides, prints the standings, and saves the closest match as an animated SVG.

    stet build                              # writes tmp/main
    tmp/main                                # prints the standings, and saves cowlick.svg
    tmp/main --seed 4                       # another morning, and other whims
    tmp/main esther doodle --out duel.svg   # only these keepers, named in any case
    tmp/main --guests guests.txt            # keepers of your own play too

Open the SVG in a browser. It plays once, for about a minute, and ends at dusk with the loser
sitting beside the tuft. Each dash is one hair, colored by the way that it points. White tufts mark
the cowlicks, and a half has a halo while it's smooth.

| Keeper | Habit |
|-|-|
| esther | always brushes east |
| chase | chases the nearest tuft |
| echo | copies the last stroke |
| wisp | barely touches a hair |
| mary | combs the last stroke backward |
| doodle | draws curls wherever she likes |
| sage | thinks of three strokes, and makes the best |

## Keepers of your own
Save this as guests.txt, and challenge Sage with `tmp/main --guests guests.txt nora sage`. With no
names, the seven and all of the guests play.

    # Blank lines, and lines that start with #, are skipped.
    keeper Nora: mows, unless she's winning
      tufted behind: firm -40 0 to 40 0 at tuft
      ahead: like echo
      always: firm -60 30 to 60 30, light 60 -30 to -60 -30

A file has one to eight guests. Indents, and extra spaces between or around the parts, don't matter.

**Who.** `keeper NAME: HABIT` begins a guest. The name is 1 to 10 English letters, and differs from
every other keeper's, ignoring case. The habit is 1 to 45 characters, none a control character.

**When.** Each rule is `WORDS: MOVES`. A guest follows their first rule whose words are all true as
the stroke begins. Their last rule, and no other, is `always`, alone.

| Word | True when |
|-|-|
| `smooth`, `tufted` | their own half has no cowlick, or has one |
| `ahead`, `behind` | they have more minutes in this match so far, or fewer. When level, neither is |
| `against NAME` | their opponent in this match is NAME, on either side. NAME is one of the seven, in any case, and needn't be entered |

Words go in any order, as in `behind against sage` or `against sage smooth`. A rule that's against
two different keepers is accepted, and never followed. A guest whose only rule is `always: like sage`
scores just what Sage would, so `against sage` is true against them too, and likewise for each of
the seven.

**What.** A rule lists one or more moves, with commas between them. A guest's first stroke of the
match takes the first move, their second the second, and so round, counting all their strokes,
whichever rules made them.
- `firm X Y to X Y`, or `light X Y to X Y`, is a straight stroke in four equal legs on the guest's
  map. Numbers are whole, from -100 to 100. The middle is 0 0, X is east, Y is north, and the rim is
  100 away.
- With `at tuft` after it, both ends are measured instead from the cowlick nearest the middle of the
  guest's half, even if it's over the border.
- Then each of the five steps that's over 97 from the middle is pulled straight in to 97. A leg that
  goes nowhere turns no hair.
- `like NAME`, for one of the seven, is the very stroke that keeper would make in the guest's place.

A file with a mistake is refused whole, with exit code 2 and a message that gives `FILE:LINE` for the
first one. A file that can't be read exits with 1. If the replay would be saved over the guests' file,
however its path is spelled, the command is refused with exit code 2, and the file is left as it is.
In the replay, guests wear top hats.

## The game
The planet has 812 hairs, at the corners of 1,620 triangular patches. If the hair makes a full turn
around a patch, that's a whorl (+1) or, turning the other way, a parting (-1). Two whorls close
together are the great cowlick (+2). A match has 36 strokes, from 06:00 to 18:00, and every five
minutes a half with no cowlick on it earns those minutes. NOTES.md has the finer rules.

## What's proved, and what's only tested
Each of these is proved for every call that returns, as far as the limit that follows it.

**The cowlicks**
- However the hair lies, the cowlicks total two, and the two halves are never smooth at once.
- A patch's count is how far the three hairs at its corners turn on a walk around it, to within a
  degree, and it's never more than one turn either way. That walk allows for how compasses differ
  along each seam. Those allowances, where the patches lie, and reading a hair's direction as a
  compass heading are only tested.
- Each patch that winds is under exactly one cowlick, and no other patch is under any. A whorl or a
  parting has its patch's kind, half and place. The great cowlick stands between two whorls on one
  half that are within 36 degrees. Two such whorls are only left apart if one of them has gathered
  with another that's at least as near. Measuring that distance, and finding the point between, are
  only tested.
- A half is called smooth exactly when none of its patches winds.

**A match**
- The morning's hair depends on the seed alone, and shows just the great cowlick, in the west. That's
  checked on every run, and a morning that fails is drawn again. That one is found is only tested.
- The keepers take turns, west first. Each recorded stroke is what that turn's keeper chose, given
  the hair as it then lay, its cowlicks, the stroke before, how many strokes they had made, the
  score so far and which of the seven their opponent is taken for. The habits of the seven are only
  tested.
- Each frame shows the hair of the frame before, after the next leg of the recorded stroke on that
  keeper's half, and holds just the cowlicks that are found from it. What a leg does to the hair,
  including where the comb lands and how the hair settles, is only tested.
- Each of a stroke's five steps is inside the rim of its keeper's map. That the rim is the border of
  their half is only tested.

**Guests**
- A guest's move comes from their first rule whose words are all true, or else from `always`, and
  goes round that rule's list by the count of all their strokes. Turning a `firm` or `light` move
  into five steps, and that a leg that goes nowhere turns no hair, are only tested.
- `against NAME` is true just when the keeper on the other half is NAME, or a guest whose only rule
  is `always: like NAME`.
- Such a guest makes the very stroke that NAME would, in any position, and their opponent takes them
  for NAME. That whole matches then come out alike is only tested.
- Each match's result depends on its two keepers and the seed alone, so entering a guest changes no
  other match.
- A file that's accepted has one to eight guests, numbered from first to last, and nobody plays once
  a file has been refused. Reading its lines, and finding its first mistake, are only tested.
- Once a guests' file has been read, the replay is only saved to a path that was found not to lead
  to that file. That this sees through links and other spellings, the refusal's exit code and
  message, and that other paths aren't refused, are only tested.
- If the names on the command line are accepted, just those keepers enter, or everyone if there are
  none, and at least two of them differ. Matching a name to a keeper, the order of entry, and which
  names are refused are only tested.

**The results**
- A half scores five minutes for each frame after dawn in which it's smooth. The two scores never
  add up to more than the day, the winner never has less than the loser, and a tie goes to the half
  that was smooth last. Counting the passes is only tested.
- Every two entrants play exactly once from each side, all with the same seed.
- The standings have one row for each keeper who played, with all of their minutes, wins and losses.
  They go by time, then by wins, and then by the keepers' seniority. That this is the order of the
  table of the seven, and then of the guests' file, is only tested.
- No match has a smaller margin than the one that's picked as the closest. Among equals, it's the
  first with the most passes.
- The report is made from the one tournament that's played, and the replay that's saved is drawn
  from a match with the sides and the result of its closest. That they're printed and saved at all,
  and reading the command line, are only tested.
- The tuft that's picked for the ending is one of dusk's cowlicks, and no other is further toward
  the middle of the loser's half. Measuring that is only tested.

Checked as the program is built: each patch has three seams that go round it, each seam is a side of
both its patches, and east winds twice in all over the bare planet. The proofs about the cowlicks
rest on those. The compiler also checks that the program never reads the clock or the machine's
randomness. Checked at run time: someone was smooth at some time, and a keeper aims at a finite spot.

Also only tested: that the same command gives the same bytes, and all of the printing and drawing.
The tests in src/ compare the trail, the keepers, the combs, the dashes and the tufts with a real
match at every tick. test/replay.py reads the built program's SVG back as a viewer would. It checks
the tufts against the dashes, the dashes and the trail against the keepers' paths, the halos and the
scoreboard against the tufts, and the ending and its caption against the printed results. It also
checks that a viewer that can't animate gets the last scene. No test plays the SVG in a browser, or
judges how the scenery and the costumes look. A guest's words are given a length that fits the
scoreboard, which relies on the viewer to follow SVG's `textLength`, as browsers do.
