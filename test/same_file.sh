#!/bin/sh
# The map never replaces the text, and the recording replaces neither. This is a script because only
# a shell can redirect.
set -eu

"$PROGRAM" --seed 7 --map expected.svg > expected.txt
ln -s night link

# Sends the chronicle to the file night in the way that $1 says, and the map to $2.
tell() {
  rm -f night
  case $1 in
    out) "$PROGRAM" --seed 7 --map "$2" --out night ;;
    out-by-link) "$PROGRAM" --seed 7 --map "$2" --out link ;;
    out-by-stdout) "$PROGRAM" --seed 7 --map "$2" --out /dev/stdout > night ;;
    redirected) "$PROGRAM" --seed 7 --map "$2" > night ;;
    appended) "$PROGRAM" --seed 7 --map "$2" >> night ;;
  esac
}

for way in out out-by-link out-by-stdout redirected appended; do
  for map in night ./night "$PWD/night" link; do
    code=0
    tell "$way" "$map" 2> /dev/null || code=$?
    [ "$code" = 2 ] && cmp -s expected.txt night || { echo "$way, --map $map: exit $code"; exit 1; }
  done

  # Any other file gets the map, even one that's there already.
  echo old > other
  tell "$way" other
  cmp expected.txt night
  cmp expected.svg other
done

# A pipe or a device can't be replaced, so it may have both.
cat expected.txt expected.svg > both
"$PROGRAM" --seed 7 --map /dev/stdout | cmp both -
"$PROGRAM" --seed 7 --map /dev/null > /dev/null

# Runs the program with these options, and expects night to be left with the contents of $1.
spares() {
  kept=$1
  shift
  code=0
  "$PROGRAM" --seed 7 "$@" 2> message || code=$?
  [ "$code" = 2 ] && cmp -s "$kept" night && grep -q -e "$culprit" message ||
    { echo "$*: exit $code" >&2; exit 1; }
}

"$PROGRAM" --seed 7 --sleeve > sleeve.txt
culprit=--map
spares sleeve.txt --sleeve --map link > night

culprit=--record
for record in night ./night "$PWD/night" link; do
  rm night
  spares expected.txt --record "$record" --out night
  spares expected.txt --record "$record" --out link
  rm night
  spares expected.txt --record "$record" >> night
  rm night
  spares expected.svg --record "$record" --map link > other
done

for record in night link /dev/stdout; do
  spares expected.txt --record "$record" > night
  spares sleeve.txt --record "$record" --sleeve --map other > night
  spares expected.txt --record "$record" --out /dev/stdout > night
  spares expected.txt --record "$record" --out night > night
  spares expected.svg --record "$record" --out other --map /dev/stdout > night
  spares expected.svg --record "$record" --out other --map night > night
done

# A stream still leads to the old file once the chronicle has been saved in its place.
culprit=--map
spares expected.txt --out night --map /dev/stdout > night
spares expected.txt --out night --map /dev/stdout >> night
spares expected.txt --out night --map /dev/fd/3 3> night
code=0
"$PROGRAM" --seed 7 --out night --map /dev/stderr 2> night || code=$?
[ "$code" = 2 ]
cmp expected.txt night
