#!/bin/sh
# Parts that go to files. One file can't hold two, so the later is refused, however it's named.
. "$(dirname "$0")/harness"

ln -s file link

# Runs with $3, and expects the part $2 to be refused, and the file to keep the part $1.
refused() {
  run "$3"
  exits 2
  case $3 in
    *'2>> file'*)  # The message is lost, or else it follows the earlier part.
      sed "\$ { /^balcony: --$2 /d; }" file > kept
      holds kept "$1" ;;
    *)
      says "--$2"
      holds file "$1" ;;
  esac
}

# The redirections, by > or >> as $1 says, that lead the streams among the places in $2 to the file.
# Standard error always appends, or the message itself could be written over the earlier part.
redirections() {
  case $2 in *printed* | */dev/stdout*) printf '%s ' "$1 file" ;; esac
  case $2 in */dev/fd/3*) printf '%s ' "3$1 file" ;; esac
  case $2 in */dev/stderr*) printf '%s ' "2>> file" ;; esac
}

# The file is new the first time, and already there the second.
try_one_file() {
  for one in file link $streams $(unnamed "$1"); do
    for other in file ./file "$PWD/file" link $streams; do
      options=$(send "$1" "$one" "$2" "$other")
      rm -f file
      refused "$1" "$2" "$options $(redirections '>' "$one $other")"
      : > file
      refused "$1" "$2" "$options $(redirections '>>' "$one $other")"
    done
  done
}

for_every_two try_one_file

# It makes no difference where the third part goes, or standard output, or which text it is.
refused sleeve map '--sleeve --map link > file'
for name in file link /dev/stdout; do
  refused sleeve record "--sleeve --map other --record $name > file"
  refused out record "--out file --record $name > file"
  refused map record "--out other --map /dev/stdout --record $name > file"
  refused map record "--out other --map file --record $name > file"
done

for name in file ./file "$PWD/file" link; do
  rm file
  refused map record "--map link --record '$name' > other"
done

# Standard error needn't append if the chronicle is saved in its file's place.
run '--out file --map /dev/stderr 2> file'
exits 2
holds file out

# Any other file gets its part, even one that's there already.
for text in '--out file' '--out link' '--out /dev/stdout > file' '> file' '>> file'; do
  rm file
  echo old > other
  run "--map other $text"
  exits 0
  holds file out
  holds other map
done

make_twins() { rm -f file twin; : > file; ln file twin; }

try_hard_links() {
  # Saving gives a name a new file, and leaves a hard link with the old one. So each keeps its part.
  for other in twin /dev/stdout; do
    make_twins
    run "$(send "$1" file "$2" "$other") > twin"
    exits 0
    holds file "$1"
    holds twin "$2"
  done

  # A stream that was opened by the file's own name is lost, hard link or no.
  make_twins
  refused "$1" "$2" "$(send "$1" file "$2" /dev/stdout) > file"
}

for_every_two try_hard_links
