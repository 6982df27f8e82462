#!/bin/sh
# What a recording holds, and how long it takes to make. A test's build is too slow for whole nights.
set -eu

# Whether the recording $2 stops at the End of the sleeve $1.
stops_at_end() {
  samples=$(awk -F '[: ]' '/  End$/ { printf "%d", ($1 * 60 + $2) * 22050 }' "$1")
  [ "$(head -c 4 "$2")" = RIFF ] && [ "$(wc -c < "$2")" -eq $((44 + 2 * samples)) ]
}

echo 'an old file' > night.wav
"$PROGRAM" --seed 2 --sleeve --record night.wav > sleeve.txt
"$PROGRAM" --seed 2 --sleeve | cmp sleeve.txt -
stops_at_end sleeve.txt night.wav

# A recording changes nothing else, and nothing else changes it.
"$PROGRAM" --seed 96 --out night.txt --map night.svg --record night.wav > printed
[ ! -s printed ]
"$PROGRAM" --seed 96 --map alone.svg | cmp night.txt -
cmp night.svg alone.svg
"$PROGRAM" --seed 96 --sleeve --out sleeve.txt --record /dev/stdout | cmp night.wav -
stops_at_end sleeve.txt night.wav

# Starting at ten changes nothing, and a later start is recorded as its own sleeve says.
"$PROGRAM" --seed 96 --start 10:00 --map ten.svg --record ten.wav | cmp night.txt -
cmp night.svg ten.svg
cmp night.wav ten.wav
"$PROGRAM" --seed 40 --start 11:00 --sleeve --map night.svg --record night.wav > sleeve.txt
stops_at_end sleeve.txt night.wav

# This is the longest of the first 6,000 nights.
"$PROGRAM" --seed 3940 --sleeve > sleeve.txt
timeout 5 "$PROGRAM" --seed 3940 --record night.wav > /dev/null
stops_at_end sleeve.txt night.wav
