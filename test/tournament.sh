#!/bin/sh
# Plays the whole tournament with the built program.
set -eu

"$PROGRAM" > first
diff first - <<'END'
Minutes smooth, west-east. A star marks the winner.
West \ East  Sage      Esther    Chase     Echo      Mary      Doodle    Wisp
Sage         -         310-350*  *470-155  *415-255  *365-255  *535-95   *655-60
Esther       255-400*  -         *435-165  *355-340  *335-275  *530-120  *655-60
Chase        80-505*   110-500*  -         330-335*  85-265*   *300-240  *505-85
Echo         220-440*  265-385*  225-395*  -         245-400*  270-325*  5-690*
Mary         215-400*  90-515*   *280-145  *330-305  -         250-255*  205-250*
Doodle       15-625*   5-630*    90-400*   210-370*  135-265*  -         *485-85
Wisp         0-700*    0-720*    0-605*    315-380*  100-275*  0-615*    -

Standings after 42 matches
   Keeper   Smooth  Won  Lost  Habit
1  Sage    97h 00m   11     1  thinks of three strokes, and makes the best
2  Esther  94h 25m   11     1  always brushes east
3  Chase   54h 35m    5     7  chases the nearest tuft
4  Echo    53h 35m    3     9  copies the last stroke
5  Mary    51h 45m    6     6  combs the last stroke backward
6  Doodle  43h 10m    4     8  draws curls wherever she likes
7  Wisp    27h 25m    2    10  barely touches a hair

The closest match was Chase (west) against Echo (east).
Echo won by 5 minutes, after 27 passes of the cowlick.
Its replay is in cowlick.svg.
END

# The same command gives the same tournament, and another seed gives another.
"$PROGRAM" --out again.svg > again
sed 's/again.svg/cowlick.svg/' again | cmp first -
cmp cowlick.svg again.svg
"$PROGRAM" --seed -9223372036854775808 > other
if cmp -s first other; then echo "the seed changed nothing"; exit 1; fi
