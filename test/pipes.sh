#!/bin/sh
# Parts that go to pipes. A pipe can't be replaced, so its reader gets all of its parts in order, and
# then the end.
. "$(dirname "$0")/harness"

try_one_pipe() {
  for one in $streams $(unnamed "$1"); do
    for other in $streams; do
      run "$(send "$1" "$one" "$2" "$other") 2>&1 3>&1" | cat > piped
      exits 0
      holds piped "$1" "$2"
    done
  done
}

for_every_two try_one_pipe

mkfifo p q

read_pipe() { [ ! -e "parts.$1" ] || timeout 10 cat "$1" > "got.$1"; }

# Sends the text, the map and the recording each to the named pipe p or q, or to a file of its own.
try_places() {
  rm -f parts.* got.*
  options=
  for part in out map record; do
    [ "$1" = file ] && place=got.$part || place=$1
    echo "$part" >> "parts.${place#got.}"
    options="$options --$part $place"
    shift
  done

  # The second pipe's reader only comes once the first has ended, unless their parts alternate.
  case $options in
    *p\ --map\ q\ --record\ p) read_pipe p & read_pipe q & ;;
    *) { read_pipe p; read_pipe q; } & ;;
  esac

  run "$options"
  wait
  exits 0
  for parts in parts.*; do holds "got.${parts#parts.}" $(cat "$parts"); done
}

# These are all the ways, since whichever pipe is used first is called p.
for places in \
  "p file file" "file p file" "file file p" \
  "p p file" "p file p" "file p p" "p p p" \
  "p q file" "p file q" "file p q" \
  "p p q" "p q p" "p q q"
do
  try_places $places
done

# A reader who leaves early ends the run. Nobody waits for another.
timeout 10 head -c 1 p > /dev/null &
run '--out p --map got.map --record p'
wait
exits 1
says closed
