# Notes

## Open questions about the spec
None.

## Rules that must always hold
1. The planet always totals two, counting a whorl as +1, a parting as -1 and the great cowlick as
   +2. So no stroke removes the cowlick, and the two halves are never smooth at once.
2. Cowlicks are found from the actual lie of the hair, and from nothing else.
3. A keeper scores exactly the time that their own half spends smooth, and the standings add up
   those scores.
4. The keepers take turns, one stroke each, and each combs from their own half.
5. Every pairing is played from both sides, on the same morning's hair.
6. The replay is of the closest match. It shows the strokes that were really made, and ends at dusk
   with the loser sitting beside a real tuft.
7. The same command always gives the same tournament.
8. A guest makes exactly the strokes that their rules call for, and never steps off their own half.
   They follow their first rule whose words are all true, `against` included.
9. Guests play on equal terms, and entering one changes no other match. A twin, whose only rule is
   `always: like sage`, scores just what Sage would, and so counts as Sage for `against`. The same
   goes for each of the seven. No other guest is a twin, not even with `always: like sage, like sage`,
   or with a rule that's never followed before `always: like sage`.
10. Saving never destroys a file that had something other than a replay in it, and never replaces the
    guests' file, however either path is spelled or linked.
11. In the last scene, the closing caption overlaps no keeper and no tuft.

## Other rules
### The game
- In the west, Doodle usually opens with a curl around the cowlick, since the first stroke's whim
  comes from the same random numbers as the morning. But a rare morning is drawn again, as with seed
  2137, and then her curl may miss the cowlick.
- A comb near the border reaches over it, though its keeper doesn't.
- Hair settles as the day goes on: it leans toward its neighbors, loosens, and creeps back toward a
  single great cowlick. So cowlicks also move where no comb is.
- Two whorls are the great cowlick if they're within 36 degrees and on the same half. Where there's
  a choice, the nearest two gather first. Of pairs that are equally near, any may. Two great
  cowlicks may show at once.
- Echo and Mary answer a stroke at the same place on their own half, and with the same touch. When
  they open a match, Echo combs north through the middle, and Mary south.
- Keepers who are level on time and on wins go in the order of README.md's table, with guests after it
  in their file's order. Pairings are played in that order too.
- Of equally close matches, the one with the most passes is replayed, and of those the first that was
  played.

### The command line and saving
- A wrong command line, or only one keeper, exits with 2. `--help` is answered as soon as it's read, so
  what follows it isn't checked, even for a repeat.
- Only the first refusal is reported. The options are checked first, then the guests' file, then the
  keepers' names, and then whether the replay would be saved over the guests' file. Any other file in
  the replay's way is looked at after the tournament, just before the save.
- If the replay can't be saved, as to a folder or a named pipe, no standings are printed and the exit
  code is 1.
- A file with a byte-order mark before `<svg` isn't a replay.
- `/dev/stdout` counts as a link to wherever the output goes. So `--out /dev/stdout >> log` is refused
  if the log has anything but a replay in it.

### The replay
- A dotted trail shows the whole of the stroke that's being made. The strip along the bottom
  has a cell for every five minutes, in the color of the keeper who scored them.
- A loser whose own half is smooth at dusk crosses the border, to the nearest tuft.
- The winner cheers on their own half, away from the loser, and in front of no tuft. Only five tufts
  or more could leave no such place.
- The picture is 1,200 by 860, and the closing caption is always at the top of its sky.
- A viewer that can't animate shows the replay's last scene.
- A guest's color depends on their opponent. Their name and habit are squeezed to fit the scoreboard.

### The guests' file
- Only names may be in any case. A comment may be indented, and a rule may repeat a word or have
  words that are never true together.
- A tab counts as a space, except inside a habit, where it's refused as a control character.
- A habit's characters are Unicode code points, and the spaces inside it are kept. U+FFFE and U+FFFF
  are refused along with the control characters, since no SVG can hold them.
- If a guest has no `always` and also a faulty move, their keeper's line is reported, being earlier.
  But if the words of one of their rules can't be read, as in `alwys:` or `against bob:`, it may be the
  `always` that they meant. Then that line is reported, or a faulty move above it.
- Any line but a keeper's that follows `always` is reported at its own line, and so is one before the
  first keeper. Both messages show `keeper NAME: HABIT`.
- A guests' file that isn't UTF-8 is unreadable, and exits with 1.
