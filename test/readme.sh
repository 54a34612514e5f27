#!/bin/sh
# Runs each command that README.md shows after a $, and expects it to print just what's shown.
set -eu

project=$(dirname "$0")/..
ln -s "$project/examples" examples
mkdir tmp
ln -s "$PROGRAM" tmp/main

# An example starts at a $, and lasts as long as its indentation. A \ continues a command.
awk '
  /^    \$ / { in_example = 1 }
  !/^    / { in_example = 0 }
  !in_example { next }
  { line = substr($0, 5) }
  is_continued || sub(/^\$ /, "", line) {
    print line > "commands"
    is_continued = line ~ /\\$/
    next
  }
  { print line > "expected" }
' "$project/README.md"

# One example refuses a record, so the commands go on after an exit code of 1.
sh commands > printed 2>&1
grep -q ',due,' printed
diff expected printed
