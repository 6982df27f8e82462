#!/bin/sh
# Runs the built program, $PROGRAM, in an empty folder.
set -eu

"$PROGRAM" --seed 7 > printed.txt
"$PROGRAM" --seed 7 --out saved.txt
cmp printed.txt saved.txt
grep -q 'the right balcony' saved.txt

"$PROGRAM" --help | grep -q usage

"$PROGRAM" --seed 7 --map night.svg > /dev/null
grep -q '</svg>' night.svg
