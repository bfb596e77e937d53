#!/bin/sh
# Enters guests in the whole tournament, with the built program.
set -eu

cat > guests.txt <<'END'
keeper North: always brushes north
  always: firm 0 -60 to 0 60
END

"$PROGRAM" --guests guests.txt > printed
diff printed - <<'END'
Minutes smooth, west-east. A star marks the winner.
West \ East  North     Sage      Esther    Echo      Mary      Chase     Doodle    Wisp
North        -         320-345*  335-355*  295-415*  *405-305  *510-185  *605-90   *655-60
Sage         225-460*  -         310-350*  *415-255  *365-255  *470-155  *535-95   *655-60
Esther       115-570*  255-400*  -         *355-340  *335-275  *435-165  *530-120  *655-60
Echo         295-415*  220-440*  265-385*  -         245-400*  225-395*  270-325*  5-690*
Mary         *435-275  215-400*  90-515*   *330-305  -         *280-145  250-255*  205-250*
Chase        50-615*   80-505*   110-500*  330-335*  85-265*   -         *300-240  *505-85
Doodle       0-720*    15-625*   5-630*    210-370*  135-265*  90-400*   -         *485-85
Wisp         0-720*    0-700*    0-720*    315-380*  100-275*  0-605*    0-615*    -

Standings after 56 matches
   Keeper    Smooth  Won  Lost  Habit
1  North   115h 00m   10     4  always brushes north
2  Sage    106h 30m   12     2  thinks of three strokes, and makes the best
3  Esther  102h 15m   12     2  always brushes east
4  Echo     65h 25m    4    10  copies the last stroke
5  Mary     64h 05m    7     7  combs the last stroke backward
6  Chase    58h 30m    5     9  chases the nearest tuft
7  Doodle   44h 40m    4    10  draws curls wherever she likes
8  Wisp     28h 25m    2    12  barely touches a hair

The closest match was Chase (west) against Echo (east).
Echo won by 5 minutes, after 27 passes of the cowlick.
Its replay is in cowlick.svg.
END

# The most guests, each with 50,000 rules that never apply. They change no match among the seven.
for name in A B C D E F G H; do
  echo "keeper $name: has a great many rules"
  yes 'smooth tufted: firm 1 2 to 3 4, like sage' | head -n 50000
  echo "always: like chase"
done > crowd.txt

"$PROGRAM" --guests crowd.txt > crowded
"$PROGRAM" > alone
grep -q '^Standings after 210 matches$' crowded

# Prints a line for each match among the seven, from the grid of results.
among_the_seven() {
  awk 'NF == 0 { exit }
       NR == 2 { for (i = 4; i <= NF; i++) east[i - 2] = $i }
       NR > 2 && length($1) > 1 { for (i = 2; i <= NF; i++) if (length(east[i]) > 1) print $1, east[i], $i }' "$1" | sort
}

among_the_seven alone > expected
test "$(wc -l < expected)" -eq 49
among_the_seven crowded | diff expected -
