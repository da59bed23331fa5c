#!/bin/sh
# Runs the built program, $PROGRAM, on repeats that have a limit. Each question takes a second or two,
# and would take over half a minute if each walker went over all that the one before it did.
set -eu

# Prints a stack of $1 layers, with a coin in each.
make_stack() {
  awk -v count="$1" 'BEGIN {
    for (i = 0; i < count; i++) {
      print "layer " i " fill"
      print "find C" i " coin in " i " year=" (1900 - i)
      if (i > 0) print (i - 1) " covers " i
    }
  }'
}

# expect_total RECORDS QUESTION LAST_LINE
expect_total() {
  total=$(timeout 20 "$PROGRAM" ask "$1" "$2" 2> err | tail -n 1)
  [ "$total" = "$3" ] || { echo "$1: $2: expected '$3', but got '$total'"; exit 1; }
}

make_stack 900 > deep
walls='where kind = wall'
expect_total deep 'all layers | each(below | repeat(covers) max 900 | finds | newest)' \
  'Total: 898 finds'
expect_total deep "all layers | where has(below | repeat(below) max 2 | $walls)" 'No answers'
