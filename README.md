# The Cowlick That Stayed

This command holds a combing tournament on a small hairy planet. Two keepers share the planet, and
each would like their own half to lie flat. But a hairy ball can't be combed smooth, so the cowlick
only slides away, splits into whorls or gathers itself up again. The command plays every pairing of
the keepers from both sides, prints the standings, and saves the closest match as an animated SVG.
You can watch how simple habits fare against each other, and write keepers of your own to beat them.

## The game
The planet has 812 hairs, at the corners of 1,620 triangular patches. If the hair makes a full turn
around a patch, there's a cowlick on it. That's a whorl (+1) or, if it turns the other way, a parting
(-1). Two whorls close together are the great cowlick (+2). The cowlicks always total two.

A match lasts from 06:00 to 18:00, and the great cowlick starts it alone in the west. The keepers take
turns, west first, until they've made 36 strokes. A stroke has four legs of five minutes each. After
each leg, a half with no cowlick on it is smooth, and earns those minutes. The keeper with more minutes
wins, and a tie goes to the one whose half was smooth last. NOTES.md has the finer rules.

Seven keepers live on the planet.

| Keeper | Habit |
|-|-|
| esther | always brushes east |
| chase | chases the nearest tuft |
| echo | copies the last stroke |
| wisp | barely touches a hair |
| mary | combs the last stroke backward |
| doodle | draws curls wherever she likes |
| sage | thinks of three strokes, and makes the best |

## Running a tournament
Build the program, and then play Chase against Echo.

    stet build
    tmp/main --seed 2 chase echo

The second command prints this.

    Minutes smooth, west-east. A star marks the winner.
    West \ East  Chase     Echo
    Chase        -         320-345*
    Echo         255-390*  -

    Standings after 2 matches
       Keeper   Smooth  Won  Lost  Habit
    1  Chase   11h 50m    1     1  chases the nearest tuft
    2  Echo    10h 00m    1     1  copies the last stroke

    The closest match was Chase (west) against Echo (east).
    Echo won by 25 minutes, after 32 passes of the cowlick.
    Its replay is in cowlick.svg.

In the grid, the row is the keeper in the west, and the column is the keeper in the east. So
`320-345*` says that Chase's half was smooth for 320 minutes and Echo's for 345, and that Echo won.
The standings add up each keeper's minutes, as in 320 and 390 for Chase, and go by that time and then
by wins. The closest match is the one with the smallest margin. A pass is all of the cowlick going from
one half to the other.

Open cowlick.svg in a browser. It plays once, for about a minute, and ends at dusk with the loser
sitting beside the tuft. Each dash is one hair, colored by the way that it points. White tufts mark
the cowlicks, and a half has a halo while it's smooth.

Here are other ways to run it. The same command always gives the same tournament.

    tmp/main                                # All seven play, with seed 1.
    tmp/main --seed 4                       # The morning's hair and the keepers' whims change.
    tmp/main esther doodle --out duel.svg   # Only these two play, and the replay has another name.

Keepers may be named in any case and any order, and one who's named twice enters once. An option
that's given twice, by either spelling, is refused with exit code 2.

## Saving the replay
An ordinary file that's already there is replaced only if it's empty or is a replay, whatever its
name. A file counts as a replay when it begins with `<svg` and has `<title>The Cowlick That Stayed`
within its first 1,000 bytes. For any other file, the command is refused with exit code 2, and if the
file can't be read to tell, it exits with 1. Either way, no results are printed and the file is left
as it is. That holds for cowlick.svg too, and for a file that's reached through a link.

## Keepers of your own
Save this as guests.txt, and challenge Sage with `tmp/main --guests guests.txt nora sage`. With no
names, the seven and all of the guests play.

    # Blank lines, and lines that start with #, are skipped.
    keeper Nora: mows, unless she's winning
      tufted behind: firm -40 0 to 40 0 at tuft
      ahead: like echo
      always: firm -60 30 to 60 30, light 60 -30 to -60 -30

A file has one to eight guests. Indents, and extra spaces between or around the parts, don't matter.

**Who.** `keeper NAME: HABIT` begins a guest. The name is 1 to 10 English letters, and differs from
every other keeper's, ignoring case. The habit is 1 to 45 characters, none a control character.

**When.** Each rule is `WORDS: MOVES`. A guest follows their first rule whose words are all true as
the stroke begins. Their last rule, and no other, is `always`, alone.

| Word | True when |
|-|-|
| `smooth`, `tufted` | their own half has no cowlick, or has one |
| `ahead`, `behind` | they have more minutes in this match so far, or fewer. When level, neither is |
| `against NAME` | their opponent in this match is NAME, on either side. NAME is one of the seven, in any case, and needn't be entered |

Words go in any order, as in `behind against sage` or `against sage smooth`. A rule that's against
two different keepers is accepted, and never followed. A guest whose only rule is `always: like sage`
scores just what Sage would, so `against sage` is true against them too, and likewise for each of
the seven.

**What.** A rule lists one or more moves, with commas between them. A guest's first stroke of the
match takes the first move, their second the second, and so round, counting all their strokes,
whichever rules made them.
- `firm X Y to X Y`, or `light X Y to X Y`, is a straight stroke in four equal legs on the guest's
  map. Numbers are whole, from -100 to 100. The middle is 0 0, X is east, Y is north, and the rim is
  100 away.
- With `at tuft` after it, both ends are measured instead from the cowlick nearest the middle of the
  guest's half, even if it's over the border.
- Then each of the five steps that's over 97 from the middle is pulled straight in to 97. A leg that
  goes nowhere turns no hair.
- `like NAME`, for one of the seven, is the very stroke that keeper would make in the guest's place.

A file with a mistake is refused whole, with exit code 2 and a message that gives `FILE:LINE` for the
first one. A file that can't be read exits with 1. If the replay would be saved over the guests' file,
however its path is spelled, the command is refused with exit code 2, and the file is left as it is.
In the replay, guests wear top hats.

## What's proved, and what's only tested
`stet prove` checks the proofs, and `stet test --scripts` runs the tests. It isn't proved that the
program always finishes, or that it never crashes.

### Proved
These rules are proved, but some rest on parts that are only tested, which the next list names. For
instance, it's proved which strokes change the hair, but not what a stroke does to it.

- **Cowlicks.** They total two however the hair lies, so the halves are never both smooth. Each patch
  that the hair turns around belongs to exactly one of them, and no other patch belongs to any.
- **Matches.** The keepers take turns, and choose each stroke from the true state of the match. Every
  step is inside the rim of their map. The hair changes only during the recorded strokes, and a
  result depends only on the two keepers and the seed.
- **Guests.** A guest's move comes from their first rule whose words are all true, and goes round by
  their count of strokes. One whose only rule is `always: like sage` makes Sage's very stroke. An
  accepted file has one to eight guests, and nobody plays once a mistake is found in it.
- **Results.** If the names are accepted, just those keepers enter, and every two play once from each
  side. A half scores five minutes for each leg that ends with it smooth. The winner has more minutes,
  or in a tie was smooth last. The standings add up those scores, and go by time and then by wins. The
  closest match has the smallest margin.
- **The replay.** The match that's drawn has the sides and result of the closest one. The tuft that's
  picked for the loser is the one nearest the middle of their half.
- **Saving.** One save is all that can change a file. It's made only after checks have said that its
  path isn't the guests' file, and that any ordinary file there is empty or a replay.

### Only tested
- **Cowlicks.** The geometry is only tested: the patches' places, the hairs' directions, and distances.
- **Matches.** Tests cover the habits of the seven, what a stroke does to the hair, how the hair
  settles, and that a map's rim is the border of its half.
- **Guests.** Tests cover reading the file, finding its first mistake, and turning a move into a
  stroke. They also show that a guest who's always like Sage plays her whole match. It isn't proved
  that a guest plays the same when their place in the file changes.
- **Results.** Tests cover reading and following the command line, matching and refusing names, the
  order of play, counting passes, the order of keepers who are level, and that a command always gives
  the same bytes.
- **Output.** All printing and drawing is only tested, as are the messages and the exit codes.
  test/replay.py reads the SVG back as a viewer would, and compares it with the printed results.
- **Saving.** Tests cover telling a replay from other bytes, following links and other spellings of a
  path, and that the replay does get saved.

### Checked in other ways
- As the program is built, it's checked that the patches make a closed ball, and that east turns twice
  in all over it. The proofs about cowlicks rest on that. The compiler also checks that the program
  never reads the clock or the machine's randomness.
- In every match, it's checked that the morning has just the great cowlick, in the west, or else it's
  drawn again. It's also checked that a half was smooth at some time, and that no keeper aims absurdly
  far off their map.

### Not covered
- What another program writes to the replay's path, in the instant between the check and the save,
  isn't protected.
- No test plays the SVG in a browser, or judges how it looks. The caption's fit is tested with rough
  widths for its letters, and a guest's words fit only in a viewer that follows SVG's `textLength`, as
  browsers do.
