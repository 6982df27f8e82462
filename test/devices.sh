#!/bin/sh
# Parts that go to a device. It can't be replaced, so it may have any of them, or all.
. "$(dirname "$0")/harness"

try_one_device() {
  for one in /dev/null $(unnamed "$1"); do
    for other in /dev/null /dev/stdout; do
      run "$(send "$1" "$one" "$2" "$other") > /dev/null"
      exits 0
    done
  done
}

for_every_two try_one_device

run '--sleeve --out /dev/null --map /dev/null --record /dev/null'
exits 0

run '--out /dev/null --map /dev/null --record file'
exits 0
holds file record
