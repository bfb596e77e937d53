# Reviews

## 2027-01-06, at a610507
No bug was found.

### What was tried
All of it was with the built program.
- **Strokes.** 800 random guests' files, with every word and kind of move, and guests named `against`
  and `always`. 13,877 strokes in their replays (`firm`, `light`, `like echo` and `like mary`) matched
  a separate model of README.md's rules. Scores, halos and endings agreed with the printed results.
- **Standings.** On 302 seeds, including the least and the greatest, the standings added up from the
  grid, and the match that was called closest had the smallest margin.
- **Equal terms.** On 10 seeds, a twin of each of the seven scored as the original did, even against a
  guest with a rule for each. Legs that the rim keeps from moving scored the same as standing still.
- **The guests' file.** Faulty uses of `against`, a file cut short at every byte, a byte-order mark,
  CR LF, a pipe, and habits with markup, emoji and right-to-left text. 400,000 rules took under 2 s,
  as did rules of 500,000 words or moves.
- **Saving.** No spelling of the path saved over the file that was read: `..`, chains of links, linked
  folders, open descriptors, or the default name. A full disk, a folder and a named pipe exit with 1.
  Four runs that saved to one path at once left a whole SVG.
- **The picture.** Six moments of four replays in Chromium, with a tie, a loser who crosses the border,
  and the widest name and habit.

### For the owner to decide
1. **Should a second `--guests` be refused?** Only the last one counts, with no warning. So
   `--guests one.txt --guests two.txt` plays without the guests of one.txt. If `--out one.txt` is
   added, the replay replaces that file and the exit code is 0. It takes two slips, and it's usual for
   the last option to win, but the ticket says "I don't want to lose my guests to a slip".
2. **Should `against echo` be true against a guest who only copies Echo?** It is today, on purpose
   (NOTES.md's open question), though the ticket has it true when the opponent is Echo. On seed 1, the
   ticket's Nora, in the west, beats a guest with `always: like echo` by 330-305. She loses 305-340 to
   one with `always: like echo, like echo`, who combs in just the same way.

## 2027-01-06, at d6c1af8
One small bug was found, against a line of NOTES.md. No wrong score or panic was seen.

### Bugs
1. **Doodle in the west doesn't always open with a curl around the cowlick.**
   - Input: `tmp/main --seed 2137 doodle echo`. Watch the first stroke, 1.4 s into the replay.
   - Right answer: a curl around the cowlick, since NOTES.md says that "Doodle in the west always
     opens with a curl around the cowlick".
   - What it did: she starts beside the cowlick and curls away to the east. In the SVG, the cowlick is
     at 270 445, and the curl is centered on 395 417 with a radius of 97, so the cowlick is outside it.
   - It's rare, and harms nobody. Of seeds 0 to 11,999, the only other whose curl is centered over 40
     pixels from the cowlick is 2346, at 82.

### What was tried
All of it was with the built program, where the review above didn't look.
- **The other strokes.** In 3,000 replays, 22,204 `at tuft` strokes matched a separate model, 7,171 of
  them with the tuft over the border. Those of Esther, Chase, Wisp, Doodle and Sage, and of guests
  who play `like` them, had the right shape. Four were just outside the tolerance, with the tuft on the
  far side of the planet, where the map magnifies the SVG's rounding. That Sage picks her best idea
  wasn't checked.
- **Passes and endings.** In the same replays, the passes, the winners of 273 ties, and the places of
  winner and loser agreed with the tufts.
- **Cowlicks.** In 3,589 frames, they were found afresh from the drawn dashes, patch by patch, and
  matched the tufts. In 196, that took allowing for dashes being rounded to a degree. Eleven more
  frames had too many nearly opposite hairs to judge.
- **Nobody combing.** With two guests who stand still, the cowlick stayed in the west, on 200 seeds.
- **The ticket's promises.** The build from before `against` (6250b7d) gave the same results and
  replay, or refused the same line, on 30 whole tournaments and 2,000 runs with guests' lines added,
  dropped or replaced. The ticket's 39 and 9 wins came out, and its Nora wins 39 and 28.
- **The command line.** Odd seeds, repeated and empty names, `-`, `/dev/stdout`, and paths that are 255
  bytes long or aren't UTF-8. One core gave the same bytes as four. Standings that can't be written
  exit with 1.
- **Pasted files.** Lone CRs, no-break spaces, a typographic minus, a comment after a move, a guest
  given twice, and a byte-order mark in the middle were each refused with a line number.
- **Being killed.** 200 runs, with a kill timed around the save, each left the old file or a whole
  new one.

### For the owner to decide
The two questions above are still open.
1. **Should `--out` replace a file that isn't a replay?** Typing `--out guests.txt` in place of
   `--guests guests.txt` saves the replay over the guests, and exits with 0. NOTES.md allows it, since
   only the file that's read is protected. But it takes just one slip, and the ticket says "I don't
   want to lose my guests to a slip".
2. **May the loser's hat cover the closing caption?** It can when they sit near the north pole. With
   `--seed 2261 sage esther`, in Chromium, Sage's hat hides the "s" of "Esther won by 125 minutes" in
   the last scene. The line can still be made out.
