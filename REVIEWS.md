# Reviews

## 2027-01-06, at a610507
No bug was found.

### What was tried
All of it was with the built program.
- **Strokes.** 800 random guests' files, with every word and kind of move, and guests named `against`
  and `always`. 13,877 strokes in their replays (`firm`, `light`, `like echo` and `like mary`) matched
  a separate model of README.md's rules. Scores, halos and endings agreed with the printed results.
- **Standings.** On 302 seeds, including the least and the greatest, the standings added up from the
  grid, and the match that was called closest had the smallest margin.
- **Equal terms.** On 10 seeds, a twin of each of the seven scored as the original did, even against a
  guest with a rule for each. Legs that the rim keeps from moving scored the same as standing still.
- **The guests' file.** Faulty uses of `against`, a file cut short at every byte, a byte-order mark,
  CR LF, a pipe, and habits with markup, emoji and right-to-left text. 400,000 rules took under 2 s,
  as did rules of 500,000 words or moves.
- **Saving.** No spelling of the path saved over the file that was read: `..`, chains of links, linked
  folders, open descriptors, or the default name. A full disk, a folder and a named pipe exit with 1.
  Four runs that saved to one path at once left a whole SVG.
- **The picture.** Six moments of four replays in Chromium, with a tie, a loser who crosses the border,
  and the widest name and habit.

### For the owner to decide
1. **Should a second `--guests` be refused?** Only the last one counts, with no warning. So
   `--guests one.txt --guests two.txt` plays without the guests of one.txt. If `--out one.txt` is
   added, the replay replaces that file and the exit code is 0. It takes two slips, and it's usual for
   the last option to win, but the ticket says "I don't want to lose my guests to a slip".
2. **Should `against echo` be true against a guest who only copies Echo?** It is today, on purpose
   (NOTES.md's open question), though the ticket has it true when the opponent is Echo. On seed 1, the
   ticket's Nora, in the west, beats a guest with `always: like echo` by 330-305. She loses 305-340 to
   one with `always: like echo, like echo`, who combs in just the same way.
