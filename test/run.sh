#!/bin/sh
# The built program, $PROGRAM, tells and draws a night for any seed.
set -eu

"$PROGRAM" --seed 7 > printed.txt
"$PROGRAM" --seed 7 --out saved.txt
cmp printed.txt saved.txt
grep -q 'the right balcony' saved.txt

"$PROGRAM" --help | grep -q usage

"$PROGRAM" --seed 7 --map night.svg > /dev/null
grep -q '</svg>' night.svg

# Any seed will do, or none. Each has to find its night, and tell it to the end.
"$PROGRAM" | tail -n 1 | grep -qx 'We played beautifully.'
for seed in -9223372036854775808 9223372036854775807 $(seq 0 300); do
  "$PROGRAM" --seed="$seed" --out night.txt --map night.svg
  tail -n 1 night.txt | grep -qx 'We played beautifully.' || { echo "seed $seed"; exit 1; }
done
