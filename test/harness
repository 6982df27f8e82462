# Shared by the scripts that try where the text, the map and the recording end up. A case belongs in
# files.sh, pipes.sh or devices.sh, by the kind of place that it's about. If it needs no shell, it
# belongs in src/main.tests. A part is called by its option: out, map or record.
set -eu

night="--seed 3527 --start 11:59"  # A short one, which is quick to record.
"$PROGRAM" $night --out expected.out --map expected.map --record expected.record
"$PROGRAM" $night --sleeve > expected.sleeve

streams="/dev/stdout /dev/stderr /dev/fd/3"

# Runs the program with the options and redirections in $1. It keeps its results in files, so that
# it can be part of a pipeline.
run() {
  echo "$1" > command
  code=0
  eval "timeout 10 \"\$PROGRAM\" $night 2> message $1" || code=$?
  echo "$code" > code
}

fault() { echo "$(cat command): $1" >&2; exit 1; }

# These say what's expected of the last run.
exits() { [ "$(cat code)" = "$1" ] || fault "exit $(cat code)"; }
says() { grep -q -e "$1" message || fault "no message with $1"; }

# The file $1 has the parts that follow, in order, and nothing else.
holds() {
  holder=$1
  shift
  for held; do cat "expected.$held"; done | cmp -s - "$holder" || fault "$holder doesn't hold $*"
}

# Calls $1 with every two parts, in the order that they're written.
for_every_two() { "$1" out map; "$1" out record; "$1" map record; }

# The options that send the part $1 to $2, and the later part $3 to $4. The text's place may be
# "printed", and if the text is neither of the two, it's thrown away.
send() {
  [ "$1" = out ] || printf '%s ' --out /dev/null
  [ "$2" = printed ] || printf '%s ' "--$1" "$2"
  echo "--$3 '$4'"
}

# The places that the part $1 has besides those with names.
unnamed() { [ "$1" != out ] || echo printed; }
