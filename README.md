# The Cowlick That Stayed

This command holds a combing tournament on a small hairy planet. Two keepers share the planet, and
each would like their own half to lie flat. But a hairy ball can't be combed smooth, so the cowlick
only slides away, splits into whorls or gathers itself up again. The command plays every pairing of
the keepers from both sides, prints the standings, and saves the closest match as an animated SVG.
You can watch how simple habits fare against each other, and write keepers of your own to beat them.

## The game
The planet has 812 hairs, at the corners of 1,620 triangular patches. If the hair makes a full turn
around a patch, there's a cowlick on it. That's a whorl (+1) or, if it turns the other way, a parting
(-1). Two whorls close together are the great cowlick (+2). The cowlicks always total two.

A match lasts from 06:00 to 18:00, and the great cowlick starts it alone in the west. The keepers take
turns, west first, until they've made 36 strokes. A stroke has four legs of five minutes each. After
each leg, a half with no cowlick on it is smooth, and earns those minutes. The keeper with more minutes
wins, and a tie goes to the one whose half was smooth last. NOTES.md has the finer rules.

Seven keepers live on the planet.

| Keeper | Habit |
|-|-|
| esther | always brushes east |
| chase | chases the nearest tuft |
| echo | copies the last stroke |
| wisp | barely touches a hair |
| mary | combs the last stroke backward |
| doodle | draws curls wherever she likes |
| sage | thinks of three strokes, and makes the best |

## Running a tournament
Build the program, and then play Chase against Echo.

    stet build
    tmp/main --seed 2 chase echo

The second command prints this.

    Minutes smooth, west-east. A star marks the winner.
    West \ East  Chase     Echo
    Chase        -         320-345*
    Echo         255-390*  -

    Standings after 2 matches
       Keeper   Smooth  Won  Lost  Habit
    1  Chase   11h 50m    1     1  chases the nearest tuft
    2  Echo    10h 00m    1     1  copies the last stroke

    The closest match was Chase (west) against Echo (east).
    Echo won by 25 minutes, after 32 passes of the cowlick.
    Its replay is in cowlick.svg.

In the grid, the row is the keeper in the west, and the column is the keeper in the east. So
`320-345*` says that Chase's half was smooth for 320 minutes and Echo's for 345, and that Echo won.
The standings add up each keeper's minutes, as in 320 and 390 for Chase, and go by that time and then
by wins. The closest match is the one with the smallest margin. A pass is all of the cowlick going from
one half to the other.

Open cowlick.svg in a browser. It plays once, for about a minute, and ends at dusk with the loser
sitting beside the tuft. Each dash is one hair, colored by the way that it points. White tufts mark
the cowlicks, and a half has a halo while it's smooth.

Here are other ways to run it. The same command always gives the same tournament.

    tmp/main                                # All seven play, with seed 1.
    tmp/main --seed 4                       # The morning's hair and the keepers' whims change.
    tmp/main esther doodle --out duel.svg   # Only these two play, and the replay has another name.

Keepers may be named in any case and any order, and one who's named twice enters once. An option
that's given twice, by either spelling, is refused with exit code 2.

## Saving the replay
An ordinary file that's already there is replaced only if it's empty or is a replay, whatever its
name. A file counts as a replay when it begins with `<svg` and has `<title>The Cowlick That Stayed`
within its first 1,000 bytes. For any other file, the command is refused with exit code 2, and if the
file can't be read to tell, it exits with 1. Either way, no results are printed and the file is left
as it is. That holds for cowlick.svg too, and for a file that's reached through a link.

## Keepers of your own
Save this as guests.txt, and challenge Sage with `tmp/main --guests guests.txt nora sage`. With no
names, the seven and all of the guests play.

    # Blank lines, and lines that start with #, are skipped.
    keeper Nora: mows, unless she's winning
      tufted behind: firm -40 0 to 40 0 at tuft
      ahead: like echo
      always: firm -60 30 to 60 30, light 60 -30 to -60 -30

A file has one to eight guests. Indents, and extra spaces between or around the parts, don't matter.

**Who.** `keeper NAME: HABIT` begins a guest. The name is 1 to 10 English letters, and differs from
every other keeper's, ignoring case. The habit is 1 to 45 characters, none a control character.

**When.** Each rule is `WORDS: MOVES`. A guest follows their first rule whose words are all true as
the stroke begins. Their last rule, and no other, is `always`, alone.

| Word | True when |
|-|-|
| `smooth`, `tufted` | their own half has no cowlick, or has one |
| `ahead`, `behind` | they have more minutes in this match so far, or fewer. When level, neither is |
| `against NAME` | their opponent in this match is NAME, on either side. NAME is one of the seven, in any case, and needn't be entered |

Words go in any order, as in `behind against sage` or `against sage smooth`. A rule that's against
two different keepers is accepted, and never followed. A guest whose only rule is `always: like sage`
scores just what Sage would, so `against sage` is true against them too, and likewise for each of
the seven.

**What.** A rule lists one or more moves, with commas between them. A guest's first stroke of the
match takes the first move, their second the second, and so round, counting all their strokes,
whichever rules made them.
- `firm X Y to X Y`, or `light X Y to X Y`, is a straight stroke in four equal legs on the guest's
  map. Numbers are whole, from -100 to 100. The middle is 0 0, X is east, Y is north, and the rim is
  100 away.
- With `at tuft` after it, both ends are measured instead from the cowlick nearest the middle of the
  guest's half, even if it's over the border.
- Then each of the five steps that's over 97 from the middle is pulled straight in to 97. A leg that
  goes nowhere turns no hair.
- `like NAME`, for one of the seven, is the very stroke that keeper would make in the guest's place.

A file with a mistake is refused whole, with exit code 2 and a message that gives `FILE:LINE` for the
first one. A file that can't be read exits with 1. If the replay would be saved over the guests' file,
however its path is spelled, the command is refused with exit code 2, and the file is left as it is.
In the replay, guests wear top hats.

## What's proved, and what's only tested
These rules are proved, apart from what's marked as only tested. It isn't proved that the program
always finishes, or that it never crashes.

**The cowlicks**

The geometry under these rules is only tested: where the patches lie, which way a hair points, how
north differs from one hair to the next, and distances and midpoints on the ball.
- However the hair lies, the cowlicks total two, and the two halves are never smooth at once.
- A patch counts +1, -1 or 0, which is how many full turns its three hairs make on a walk around it.
- Each patch that counts +1 or -1 belongs to exactly one cowlick, and no other patch belongs to any.
  A half is smooth exactly when it has no such patch.
- A whorl stands on a patch of +1, and a parting on one of -1. The great cowlick stands midway between
  two whorls that are on one half and within 36 degrees. Two such whorls stay apart only if one has
  gathered with another that's at least as near.

**A match**
- The morning's hair depends on the seed alone, and has just the great cowlick, in the west. That's
  checked on every run, and a morning that fails is drawn again. That one is found is only tested.
- The keepers take turns, west first, and each recorded stroke is the one that its keeper chose. They
  choose from the true state of the match: the hair, its cowlicks, the last stroke, how many strokes
  they've made, the score and their opponent. The habits of the seven are only tested.
- The hair that's scored changes only by the recorded strokes, one leg at a time, and its cowlicks are
  found afresh after each leg. What a leg does to the hair, including where the comb lands and how
  the hair settles, is only tested.
- Each of a stroke's five steps is inside the rim of its keeper's map. That the rim is the border of
  their half is only tested.

**Guests**

Reading the file is only tested: that a good one is accepted, that its rules are read as they were
written, and that a bad one is refused at its first mistake.
- A guest's move comes from their first rule whose words are all true, or else from `always`. That
  rule's moves go round by the count of all the guest's strokes. Turning the move into a stroke is
  only tested, whether it's `firm`, `light` or `like`, except for a twin.
- A twin is a guest whose only rule is `always: like NAME`. They make the very stroke that NAME would
  in their place. That whole matches then come out alike is only tested.
- `against NAME` is true exactly when the opponent is NAME, or a twin of NAME.
- A match's result depends on its two keepers and the seed alone, so entering a guest changes no
  other match. It isn't proved that a guest plays the same when their place in the file changes.
- A file that's accepted has one to eight guests. Once a mistake is found in it, nobody plays.
- The replay is saved only after a check has said that its path isn't the guests' file. That the check
  is right, through links and other spellings, is only tested, as are the exit code and the message.

**The results**

Reading the command line is only tested, and so is handing its seed, guests and entrants to the
tournament.
- If the names are accepted, just those keepers enter, or everyone if no names are given. At least two
  different keepers enter. Matching a name to a keeper, the order of entry, and which names are
  refused are only tested.
- Every two entrants play exactly once from each side, all with the same seed.
- A half scores five minutes for each leg that ends with it smooth. The two scores never add up to
  more than the day, the winner never has less than the loser, and a tie goes to the half that was
  smooth last.
- The standings have one row for each keeper who played, with all of their minutes, wins and losses.
  They go by time, and then by wins. That keepers who are still level go in the order of the table of
  the seven, and then of the guests' file, is only tested.
- The closest match has the smallest margin. Among equals, it's the first with the most passes of the
  cowlick. Counting the passes is only tested.
- The standings and the replay come from the same tournament, and the match that's replayed has the
  same sides and result as its closest. That they're printed and saved at all is only tested.
- The tuft that's picked for the loser to sit beside is the cowlick nearest the middle of their half
  at dusk. Measuring how near is only tested.

**Saving**
- One save is all that can change a file. It's made only if no ordinary file was found at its path, or
  that file was read and found to be empty or a replay. What another program writes there in the
  instant between the look and the save isn't protected. Telling a replay from other bytes is only
  tested, as are following links, the exit codes, the messages, and that a replay does get replaced.

The proofs about the cowlicks rest on checks that run as the program is built: that the patches fit
edge to edge into a closed ball, and that the direction east makes two full turns in all over it. The
compiler also checks that the program never reads the clock or the machine's randomness. Two things
are checked in every match: that a half was smooth at some time, and that no keeper aims absurdly far
off their map.

Also only tested: that the same command gives the same bytes, and all of the printing and drawing.
The tests in src/ compare the trail, the keepers, the combs, the dashes and the tufts with a real
match at every tick. They also check that the closing caption is above every hat and tuft, with a tuft
on each patch in turn, and that the widest names fit in the picture, going by rough widths for the
letters of bold Verdana. test/replay.py reads the built program's SVG back as a viewer would. It checks
the tufts against the dashes, the dashes and the trail against the keepers' paths, the halos and the
scoreboard against the tufts, and the ending and its caption against the printed results. It also
checks that a viewer that can't animate gets the last scene. No test plays the SVG in a browser, or
judges how the scenery and the costumes look. A guest's words are given a length that fits the
scoreboard, which relies on the viewer to follow SVG's `textLength`, as browsers do.
