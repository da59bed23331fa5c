#!/bin/sh
# Runs the built program, $PROGRAM, on repeats that have a limit. Each question takes a second or two,
# and would take over half a minute if each walker went over all that the one before it did.
set -eu
. "$(dirname "$0")/helpers.sh"

make_stack 900 1 coin '1900 - i' > deep
walls='where kind = wall'
expect_total deep 'all layers | each(below | repeat(covers) max 900 | finds | newest)' \
  'Total: 898 finds'
expect_total deep "all layers | where has(below | repeat(below) max 2 | $walls)" 'No answers'

# A limit that stops no walker costs nothing, however large the site is.
make_stack 50000 1 coin '1900 - i' > huge
expect_total huge "all layers | repeat(covers) max 50000 | $walls" 'No answers'
expect_total huge "at 49999 | above | repeat(covered_by) max 99999 until kind = wall" 'No answers'
expect_total huge "all layers | repeat(below) max 3 | $walls" 'No answers'

# Nor does one that stops them all after the first round.
expect_total huge "all layers | repeat(below) max 1 | $walls" 'No answers'

{ echo 'layer 1 pit'; make_coins; } > hoard
expect_total hoard 'all finds | repeat(found_in | finds) max 2' 'Total: 50,000 finds'

# Here each walker gets one layer further than the one before it. A third of the depth is the worst.
expect_total deep 'all layers | each(below | repeat(covers) max 300 | finds | newest)' \
  'Total: 898 finds'
for repeat in 'repeat(either(covers, cuts)) max 300' 'repeat(covers | covers) max 150' \
  'repeat(covers | where has(finds)) max 300' 'repeat(covers | first 1) max 300 until kind = wall' \
  'repeat(covers | remember @f | forget @f) max 300'; do
  expect_total deep "all layers | where has(below | $repeat | $walls)" 'No answers'
done

# A round that searches far isn't charted, but the walkers that take it share the search.
expect_total deep "all layers | where has(below | repeat(either(covers, above)) max 2 | $walls)" \
  'No answers'
expect_total huge "all layers | repeat(covers | maybe(below | $walls)) max 3 | $walls" 'No answers'
