#!/bin/sh
# Runs the built program, $PROGRAM, on deep sites. Each question takes a second or so, and would
# take far longer than its time limit if walkers were eager, trapped or not merged.
set -eu

# Prints a stack of $1 layers, in which each also cuts the seventh below it, and has one coin.
make_site() {
  awk -v count="$1" 'BEGIN {
    for (i = 0; i < count; i++) {
      print "layer " i " fill"
      print "find F" i " coin in " i " year=" (count - i)
      if (i + 1 < count) print i " covers " (i + 1)
      if (i + 7 < count) print i " cuts " (i + 7)
    }
  }'
}

# expect_total RECORDS QUESTION LAST_LINE
expect_total() {
  total=$(timeout 30 "$PROGRAM" ask "$1" "$2" 2> err | tail -n 1)
  [ "$total" = "$3" ] || { echo "$2: expected '$3', but got '$total'"; exit 1; }
}

make_site 50000 > huge
expect_total huge 'at 0 | below | finds | oldest' 'Total: 1 find'

make_site 900 > deep
expect_total deep 'all layers | each(below | finds | newest)' 'Total: 899 finds'
expect_total deep 'all layers | where has(below | where has(below | where year))' 'No answers'

{ cat deep; echo '899 covers 0'; } > looped
expect_total looped 'at 0 | repeat(repeat(below)) | finds' 'Total: 900 finds'
grep -q '899 covers 0' err

# This has 900^4 answers, so only a lazy program can give the first few.
endless='all layers | remember @a | below | remember @b | below | remember @c | below'
expect_total looped "$endless | first 3" 'Total: 3 places'
expect_total looped "at 0 | where has(${endless#all layers | })" 'Total: 1 place'

{ timeout 30 "$PROGRAM" ask looped "$endless" 2> err || echo $? > code; } | head -n 3 > out
grep -q '0 covers 1' out
[ "$(cat code)" = 141 ] || { echo "it didn't stop when its reader did"; exit 1; }
