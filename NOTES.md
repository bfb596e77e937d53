# Notes

## Rules that must always hold
1. The planet always totals two, counting a whorl as +1, a parting as -1 and the great cowlick as
   +2. So no stroke removes the cowlick, and the two halves are never smooth at once.
2. Cowlicks are found from the actual lie of the hair, and from nothing else.
3. A keeper scores exactly the time that their own half spends smooth, and the standings add up
   those scores.
4. The keepers take turns, one stroke each, and each stands on their own half.
5. Every pairing is played from both sides, on the same morning's hair.
6. The replay is of the closest match. It shows the strokes that were really made, and ends at dusk
   with the loser sitting beside a real tuft.
7. The same command always gives the same tournament.
