#!/bin/sh
# Runs the built program, $PROGRAM, on deep sites. Each question takes a second or so, and would
# take far longer than its time limit if walkers were eager, trapped or not merged.
set -eu
. "$(dirname "$0")/helpers.sh"
time_limit=30

# Prints a stack of $1 layers, in which each also cuts the seventh below it, and has $2 coins.
make_site() {
  make_stack "$1" "$2" coin 'layers - i - j'
  awk -v layers="$1" 'BEGIN { for (i = 7; i < layers; i++) print (i - 7) " cuts " i }'
}

make_site 50000 1 > huge
expect_total huge 'at 0 | below | finds | oldest' 'Total: 1 find'

# The site is searched once for a year that isn't a number, and not once for each condition.
{ echo 'ask at 0 | finds | where year > 0'; yes 'and year > 0' | head -n 99000; } > long
expect_exit 0 run huge long
expect_line tail 'Total: 1 find'

echo '49999 covers 0' >> huge
expect_total huge 'at 0 | below | finds | oldest' 'Total: 1 find' 1
[ "$(grep -c 'contradictory loop among 0, 1, .*, 49999$' err)" = 1 ] || fail 'no loop'

make_site 900 1 > deep
expect_total deep 'all layers | each(below | finds | newest)' 'Total: 899 finds'
expect_total deep 'all layers | where has(below | where has(below | where year))' 'No answers'

# A walk that ranks needs all its walkers, so 400,000 of them meet the inner `has` of each of these.
make_site 900 3 > rich
for best in newest oldest; do
  inner="has(below | finds | $best)"
  expect_total rich "all layers | where has(below | where $inner | finds | $best)" 'Total: 898 places'
done

# So do 400,000 walkers here, with 900 different memories that the `has` makes no use of.
under_each='all layers | remember @top | below'
expect_total rich "$under_each | where has(below | finds | where kind = gold)" 'No answers'

# And each of 400,000 needs the newest find beneath it.
newest_below='each(below | finds | newest)'
expect_total rich "all layers | each(below | $newest_below | newest)" 'Total: 898 finds'
expect_total rich "$under_each | $newest_below | oldest" 'Total: 1 find'

{ cat deep; echo '899 covers 0'; } > looped
expect_total looped 'at 0 | repeat(repeat(below)) | finds' 'Total: 900 finds' 1
grep -q '899 covers 0' err

# This has 900^4 answers, so only a lazy program can give the first few.
endless='all layers | remember @a | below | remember @b | below | remember @c | below'
expect_total looped "$endless | first 3" 'Total: 3 places' 1
expect_total looped "at 0 | where has(${endless#all layers | })" 'Total: 1 place' 1

{ timeout "$time_limit" "$PROGRAM" ask looped "$endless" 2> err || echo $? > code; } | head -n 3 > out
grep -q '0 covers 1' out
[ "$(cat code)" = 141 ] || fail "it didn't stop when its reader did"
