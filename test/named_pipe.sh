#!/bin/sh
# Shares out the text, the map and the recording in every way between two named pipes and files.
# Each pipe has one reader, who has to get all of its parts in order, and then the end.
set -eu

night="--seed 3527 --start 11:59"  # A short one, which is quick to record.
"$PROGRAM" $night --out expected.out --map expected.map --record expected.record
mkfifo p q

try_places() {
  rm -f want.* got.*
  options=
  for part in out map record; do
    [ "$1" = file ] && place=got.$part || place=$1
    cat "expected.$part" >> "want.${place#got.}"
    options="$options --$part $place"
    shift
  done

  # The second pipe's reader only comes once the first has ended, unless their parts alternate.
  case $options in
    *p\ --map\ q\ --record\ p) read_pipe p & read_pipe q & ;;
    *) { read_pipe p; read_pipe q; } & ;;
  esac

  code=0
  timeout 10 "$PROGRAM" $night $options || code=$?
  wait
  for want in want.*; do
    [ "$code" = 0 ] && cmp -s "$want" "got.${want#want.}" || { echo "$options: exit $code"; exit 1; }
  done
}

read_pipe() { [ ! -e "want.$1" ] || timeout 10 cat "$1" > "got.$1"; }

# Whichever pipe is used first is called p.
for places in \
  "p file file" "file p file" "file file p" \
  "p p file" "p file p" "file p p" "p p p" \
  "p q file" "p file q" "file p q" \
  "p p q" "p q p" "p q q"
do
  try_places $places
done

# A reader who leaves early ends the run. Nobody waits for another.
timeout 10 head -c 1 p > /dev/null &
code=0
timeout 10 "$PROGRAM" $night --out p --map got.map --record p 2> message || code=$?
wait
[ "$code" = 1 ] && grep -q closed message || { echo "a reader who left: exit $code"; exit 1; }
