#!/bin/sh
# Enters guests in the whole tournament, with the built program.
set -eu

cat > guests.txt <<'END'
keeper North: always brushes north
  always: firm 0 -60 to 0 60
END

"$PROGRAM" --guests guests.txt > printed
diff printed - <<'END'
Minutes smooth, west-east. A star marks the winner.
West \ East  North     Sage      Esther    Echo      Mary      Chase     Doodle    Wisp
North        -         320-345*  335-355*  295-415*  *405-305  *510-185  *605-90   *655-60
Sage         225-460*  -         310-350*  *415-255  *365-255  *470-155  *535-95   *655-60
Esther       115-570*  255-400*  -         *355-340  *335-275  *435-165  *530-120  *655-60
Echo         295-415*  220-440*  265-385*  -         245-400*  225-395*  270-325*  5-690*
Mary         *435-275  215-400*  90-515*   *330-305  -         *280-145  250-255*  205-250*
Chase        50-615*   80-505*   110-500*  330-335*  85-265*   -         *300-240  *505-85
Doodle       0-720*    15-625*   5-630*    210-370*  135-265*  90-400*   -         *485-85
Wisp         0-720*    0-700*    0-720*    315-380*  100-275*  0-605*    0-615*    -

Standings after 56 matches
   Keeper    Smooth  Won  Lost  Habit
1  North   115h 00m   10     4  always brushes north
2  Sage    106h 30m   12     2  thinks of three strokes, and makes the best
3  Esther  102h 15m   12     2  always brushes east
4  Echo     65h 25m    4    10  copies the last stroke
5  Mary     64h 05m    7     7  combs the last stroke backward
6  Chase    58h 30m    5     9  chases the nearest tuft
7  Doodle   44h 40m    4    10  draws curls wherever she likes
8  Wisp     28h 25m    2    12  barely touches a hair

The closest match was Chase (west) against Echo (east).
Echo won by 5 minutes, after 27 passes of the cowlick.
Its replay is in cowlick.svg.
END

cat > nora.txt <<'END'
keeper Nora: has a plan for Echo
  against echo: like mary
  always: firm -80 -60 to 60 60
END

"$PROGRAM" --guests nora.txt --seed 4 > printed
diff printed - <<'END'
Minutes smooth, west-east. A star marks the winner.
West \ East  Sage      Nora      Esther    Mary      Echo      Chase     Doodle    Wisp
Sage         -         290-340*  *395-255  *385-270  *330-300  *465-170  *590-85   *650-60
Nora         315-325*  -         *485-140  *410-260  *320-295  *470-105  *540-115  *660-60
Esther       145-525*  175-480*  -         310-350*  *355-290  *440-175  *545-120  *635-75
Mary         190-445*  325-370*  145-490*  -         *320-295  *220-200  190-210*  *235-230
Echo         115-570*  250-370*  310-310*  250-370*  -         310-330*  215-350*  235-415*
Chase        80-530*   15-525*   185-440*  130-345*  *345-305  -         *300-225  *530-65
Doodle       5-640*    25-655*   45-625*   160-310*  270-320*  85-405*   -         *565-60
Wisp         0-720*    0-720*    0-720*    120-465*  *520-150  0-565*    0-630*    -

Standings after 56 matches
   Keeper    Smooth  Won  Lost  Habit
1  Sage    114h 20m   13     1  thinks of three strokes, and makes the best
2  Nora    111h 00m   13     1  has a plan for Echo
3  Esther   93h 05m    9     5  always brushes east
4  Mary     66h 35m    8     6  combs the last stroke backward
5  Echo     60h 40m    1    13  copies the last stroke
6  Chase    58h 55m    6     8  chases the nearest tuft
7  Doodle   48h 10m    4    10  draws curls wherever she likes
8  Wisp     26h 45m    2    12  barely touches a hair

The closest match was Echo (west) against Esther (east).
They tied on 5h 10m, and Esther won for being smooth last, after 32 passes of the cowlick.
Its replay is in cowlick.svg.
END

# The most guests, each with 50,000 rules that never apply. They change no match among the seven.
for name in A B C D E F G H; do
  echo "keeper $name: has a great many rules"
  yes 'smooth tufted: firm 1 2 to 3 4, like sage' | head -n 50000
  echo "always: like chase"
done > crowd.txt

"$PROGRAM" --guests crowd.txt > crowded
"$PROGRAM" > alone
grep -q '^Standings after 210 matches$' crowded

# Prints a line for each match among the seven, from the grid of results.
among_the_seven() {
  awk 'NF == 0 { exit }
       NR == 2 { for (i = 4; i <= NF; i++) east[i - 2] = $i }
       NR > 2 && length($1) > 1 { for (i = 2; i <= NF; i++) if (length(east[i]) > 1) print $1, east[i], $i }' "$1" | sort
}

among_the_seven alone > expected
test "$(wc -l < expected)" -eq 49
among_the_seven crowded | diff expected -
