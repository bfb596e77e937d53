# Notes

## Open questions about the spec
None.

## Rules that must always hold
1. The planet always totals two, counting a whorl as +1, a parting as -1 and the great cowlick as
   +2. So no stroke removes the cowlick, and the two halves are never smooth at once.
2. Cowlicks are found from the actual lie of the hair, and from nothing else.
3. A keeper scores exactly the time that their own half spends smooth, and the standings add up
   those scores.
4. The keepers take turns, one stroke each, and each combs from their own half.
5. Every pairing is played from both sides, on the same morning's hair.
6. The replay is of the closest match. It shows the strokes that were really made, and ends at dusk
   with the loser sitting beside a real tuft.
7. The same command always gives the same tournament.
8. A guest makes exactly the strokes that their rules call for, and never steps off their own half.
   They follow their first rule whose words are all true, `against` included.
9. Guests play on equal terms. One whose only rule is `always: like sage` scores just what Sage
   would, and entering a guest changes no other match.
10. The replay is never saved over the guests' file, however either path is spelled.
11. Saving the replay never destroys a file that had something other than a replay in it.
12. In the last scene, the closing caption overlaps no keeper and no tuft.

## Other rules
- A match is one day. If it's level on time, the keeper whose half was smooth last wins.
- A loser whose own half is smooth at dusk crosses the border, to the nearest tuft.
- Doodle draws curls wherever she likes. In the west she usually opens with one around the cowlick,
  since the first stroke's whim comes from the same random numbers as the morning. But a rare morning
  is drawn again, as with seed 2137, and then her curl may miss the cowlick.
- The great cowlick starts alone in the west, and the west makes the first stroke.
- A comb near the border reaches over it, though its keeper doesn't.
- Hair settles as the day goes on: it leans toward its neighbors, loosens, and creeps back toward a
  single great cowlick. So cowlicks also move where no comb is.
- Two whorls are the great cowlick if they're within 36 degrees and on the same half. Where there's
  a choice, the nearest two gather first. Of pairs that are equally near, any may. Two great
  cowlicks may show at once.
- A whorl and a parting on one half add up to nothing, but that half still isn't smooth.
- Echo and Mary answer a stroke at the same place on their own half, and with the same touch. When
  they open a match, Echo combs north through the middle, and Mary south.
- The standings go by smooth time, then by wins, and then in the order of README.md's table, with
  guests after it in their file's order. Pairings are played in that order too.
- A pass is all of the cowlick going from one half to the other. Of equally close matches, the one
  with the most passes is replayed, and of those the first that was played.
- If the replay can't be saved, as to a folder or a named pipe, no standings are printed and the exit
  code is 1. A wrong command line, or only one keeper, exits with 2.
- `--help` is answered as soon as it's read, so what follows it isn't checked, even for a repeat. A
  keeper's name isn't an option, and may be repeated.
- The file in the replay's way is looked at after the tournament, just before the save. The whole of
  `<title>The Cowlick That Stayed` has to be in its first 1,000 bytes, and nothing may come before
  `<svg`, not even a byte-order mark.
- `/dev/stdout` counts as a link to wherever the output goes. So `--out /dev/stdout >> log` is refused
  if the log has anything but a replay in it.
- A symbolic or hard link to the guests' file counts as that file. Saving over it is refused only
  after the file and the names have been accepted, so a mistake in those is reported first.
- In the replay, a dotted trail shows the whole of the stroke that's being made. The strip along the
  bottom has a cell for every five minutes, in the color of the keeper who scored them.
- The winner cheers on their own half, away from the loser, and in front of no tuft. Only five tufts
  or more could leave no such place.
- The closing caption is always in the same place, at the top of the sky. The picture is 1,200 by 860,
  which leaves room for it above a keeper who sits at the north pole.
- A viewer that can't animate shows the replay's last scene.
- A guest's color depends on their opponent. Their name and habit are squeezed to fit the scoreboard.
- In a guests' file, only names may be in any case. A comment may be indented, and a rule may repeat
  a word or have words that are never true together.
- A tab counts as a space, except inside a habit, where it's refused as a control character.
- A habit's characters are Unicode code points, and the spaces inside it are kept. U+FFFE and U+FFFF
  are refused along with the control characters, since no SVG can hold them.
- `against sage` is true against a guest whose only rule is `always: like sage`, and likewise for each
  of the seven. It's false against any other guest, even one who has `always: like sage, like sage`,
  or a rule that's never followed before `always: like sage`.
- If a guest has no `always` and also a faulty move, their keeper's line is reported, being earlier.
  But if the words of one of their rules can't be read, as in `alwys:` or `against bob:`, that line is
  reported, since it may be the `always` that they meant.
- Any line but a keeper's that follows `always` is reported at its own line, and so is one before the
  first keeper. Both messages show `keeper NAME: HABIT`.
- A guests' file that isn't UTF-8 is unreadable, and exits with 1. The file is checked before the
  names on the command line are.
