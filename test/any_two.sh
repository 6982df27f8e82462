#!/bin/sh
# Sends every two of the text, the map and the recording to one place, under every two names. Either
# both arrive whole and the code is 0, or the later would replace the earlier and is refused.
set -eu

night="--seed 3527 --start 11:59"  # A short one, which is quick to record.
"$PROGRAM" $night --out expected.out --map expected.map --record expected.record
ln -s file link
streams="/dev/stdout /dev/stderr /dev/fd/3"

fault() { echo "--$early $one --$late $other, $*: exit $(cat code)" | tee -a faults >&2; }

# Sends the part $early to $one, and $late to $other.
send() {
  code=0
  [ "$early" = out ] && text= || text="--out /dev/null"
  timeout 20 "$PROGRAM" $night $text "--$early" "$one" "--$late" "$other" || code=$?
  echo "$code" > code
}

# Gives the redirections that make $one and $other lead to the file, by > or >> as $1 says.
# Standard error always appends, or the message itself could be written over the earlier part.
redirections() {
  case "$one $other" in */dev/stdout*) echo "$1 file" ;; esac
  case "$one $other" in */dev/fd/3*) echo "3$1 file" ;; esac
  case "$one $other" in */dev/stderr*) echo "2>> file" ;; *) echo "2> message" ;; esac
}

# One file can't hold both, so it keeps the earlier part.
try_one_file() {
  rm -f file message
  eval send $(redirections "$1")
  if [ -e message ]; then
    cmp -s "expected.$early" file && grep -q -e "--$late" message
  else
    # The message is lost, or else it follows the earlier part.
    sed "\$ { /^balcony: --$late /d; }" file | cmp -s "expected.$early" -
  fi && [ "$(cat code)" = 2 ] || fault "$1 one file"
}

try_one_pipe() {
  send 2>&1 3>&1 | cat > piped
  [ "$(cat code)" = 0 ] && cmp -s both piped || fault "one pipe"
}

try_one_device() {
  send > /dev/null
  [ "$(cat code)" = 0 ] || fault "one device"
}

# Saving gives a name a new file, and leaves a hard link with the old one. So each keeps its part.
try_hard_link() {
  rm -f file twin
  : > file
  ln file twin
  send > twin
  [ "$(cat code)" = 0 ] && cmp -s "expected.$early" file && cmp -s "expected.$late" twin ||
    fault "a hard link"
}

# A stream that was opened by the file's own name is lost, hard link or no.
try_stream_of_linked_file() {
  rm -f file twin
  : > file
  ln file twin
  send > file 2> message
  [ "$(cat code)" = 2 ] && cmp -s "expected.$early" file || fault "a file with a hard link"
}

for parts in out,map out,record map,record; do
  early=${parts%,*} late=${parts#*,}
  cat "expected.$early" "expected.$late" > both

  for one in file link $streams; do
    for other in file link $streams; do try_one_file '>'; try_one_file '>>'; done
  done

  for one in $streams; do
    for other in $streams; do try_one_pipe; done
  done

  one=/dev/null
  for other in /dev/null /dev/stdout; do try_one_device; done

  one=file
  for other in twin /dev/stdout; do try_hard_link; done

  other=/dev/stdout
  try_stream_of_linked_file
done

[ ! -e faults ]
