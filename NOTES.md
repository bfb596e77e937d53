# Notes

## Open questions about the spec
- Who loses a match that's level on time? The replay needs a loser, so there are no draws. The
  keeper whose half was smooth last wins.
- Where does the loser sit if their own half is smooth at dusk? They cross the border, to the
  nearest tuft on the winner's half.
- Is a "match" one day, or both days of a pairing? It's taken to be one day.
- Can there be two great cowlicks at once? The spec speaks of just one, but any two close whorls
  count as one, so the replay may briefly read "2 great cowlicks − 2 partings = 2". The alternative
  is to gather only the nearest pair on the planet.
- Should the first stroke's whim be independent of the morning? Both come from the same random
  numbers, so Doodle in the west always opens with a curl around the cowlick. Separating them would
  change every seed's tournament.

## Rules that must always hold
1. The planet always totals two, counting a whorl as +1, a parting as -1 and the great cowlick as
   +2. So no stroke removes the cowlick, and the two halves are never smooth at once.
2. Cowlicks are found from the actual lie of the hair, and from nothing else.
3. A keeper scores exactly the time that their own half spends smooth, and the standings add up
   those scores.
4. The keepers take turns, one stroke each, and each combs from their own half.
5. Every pairing is played from both sides, on the same morning's hair.
6. The replay is of the closest match. It shows the strokes that were really made, and ends at dusk
   with the loser sitting beside a real tuft.
7. The same command always gives the same tournament.

## Other rules
- The great cowlick starts alone in the west, and the west makes the first stroke.
- A comb near the border reaches over it, though its keeper doesn't.
- Hair settles as the day goes on: it leans toward its neighbors, loosens, and creeps back toward a
  single great cowlick. So cowlicks also move where no comb is.
- Two whorls are the great cowlick if they're within 36 degrees and on the same half. Where there's
  a choice, the nearest two gather first. Of pairs that are equally near, any may.
- A whorl and a parting on one half add up to nothing, but that half still isn't smooth.
- Echo and Mary answer a stroke at the same place on their own half, and with the same touch. When
  they open a match, Echo combs north through the middle, and Mary south.
- The standings go by smooth time, then by wins, and then in the order of README.md's table.
- A pass is all of the cowlick going from one half to the other. Of equally close matches, the one
  with the most passes is replayed, and of those the first that was played.
- The replay replaces any file of its name. If it can't be saved, as to a named pipe, no standings
  are printed and the exit code is 1. A wrong command line, or only one keeper, exits with 2.
- In the replay, a dotted trail shows the whole of the stroke that's being made. The strip along the
  bottom has a cell for every five minutes, in the color of the keeper who scored them.
- The winner cheers on their own half, away from the loser, and in front of no tuft. Only five tufts
  or more could leave no such place.
- A viewer that can't animate shows the replay's last scene.
