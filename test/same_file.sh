#!/bin/sh
# The map never replaces the chronicle. This is a script because only a shell can redirect.
set -eu

"$PROGRAM" --seed 7 > expected.txt

"$PROGRAM" --seed 7 --map night > night || true
cmp expected.txt night
