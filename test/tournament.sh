#!/bin/sh
# Plays the whole tournament with the built program.
set -eu

"$PROGRAM" > first
grep -q '^Standings after 42 matches$' first

# The same command gives the same tournament, and another seed gives another.
"$PROGRAM" --out again.svg > again
sed 's/again.svg/cowlick.svg/' again | cmp first -
cmp cowlick.svg again.svg
"$PROGRAM" --seed -9223372036854775808 > other
if cmp -s first other; then echo "the seed changed nothing"; exit 1; fi
