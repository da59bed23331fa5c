#!/bin/sh
# Runs the built program, $PROGRAM, on sites with many finds in a layer. Each question takes a second
# or two, and would take a minute or more if every find went over all that its layer leads to.
set -eu

# expect_total RECORDS QUESTION LAST_LINE
expect_total() {
  total=$(timeout 20 "$PROGRAM" ask "$1" "$2" | tail -n 1)
  [ "$total" = "$3" ] || { echo "$1: $2: expected '$3', but got '$total'"; exit 1; }
}

awk 'BEGIN { for (i = 0; i < 50000; i++) print "find C" i " coin in 1" }' > coins
{ echo 'layer 1 pit'; echo 'find P pot in 1'; cat coins; } > hoard

awk 'BEGIN {
  for (i = 0; i < 600; i++) {
    print "layer " i " fill"
    if (i > 0) print (i - 1) " covers " i
    for (j = 0; j < 30; j++) print "find F" i "." j " pot in " i " year=" (1000 - i - j)
  }
}' > sherds

pots='finds | where kind = pot'
expect_total hoard "all finds | where has(found_in | $pots)" 'Total: 50,001 finds'
expect_total sherds 'all finds | each(found_in | below | finds | newest)' 'Total: 599 finds'
