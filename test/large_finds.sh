#!/bin/sh
# Runs the built program, $PROGRAM, on sites with many finds in a layer. Each question takes a second
# or two, and would take a minute or more if every find went over all that its layer leads to.
set -eu
. "$(dirname "$0")/helpers.sh"

make_coins > coins
{ echo 'layer 1 pit'; echo 'find P pot in 1'; cat coins; } > hoard
make_stack 600 30 pot '1000 - i - j' > sherds

pots='finds | where kind = pot'
expect_total hoard "all finds | where has(found_in | $pots)" 'Total: 50,001 finds'
expect_total sherds 'all finds | each(found_in | below | finds | newest)' 'Total: 599 finds'

# The finds of a layer share the work, however they get to it and wherever the answer is.
{ echo 'layer 1 pit'; echo 'layer 2 pit'; echo '2 equals 1'; cat coins; echo 'find P pot in 2'; } \
  > pot_last
for way in 'found_in' 'where kind | found_in' 'each(found_in)' 'maybe(found_in)' \
  'either(found_in, found_in | above)'; do
  expect_total pot_last "all finds | where has($way | $pots)" 'Total: 50,001 finds'
  expect_total pot_last "all finds | where has($way | finds | where kind = gold)" 'No answers'
  expect_total pot_last "all finds | each($way | $pots | first 1)" 'Total: 1 find'
done

expect_total pot_last "all finds | where not has(found_in | $pots)" 'No answers'
expect_total pot_last "all finds | repeat(where kind) until has(found_in | $pots)" \
  'Total: 50,001 finds'
expect_total pot_last "all finds | repeat(found_in | $pots | first 1)" 'Total: 1 find'
expect_total pot_last "all finds | either(covers, found_in | $pots | first 1)" 'Total: 1 find'
expect_total pot_last 'all finds | where has(maybe(found_in | finds) | where kind = pot)' \
  'Total: 50,001 finds'

# All 50,000 tie.
sed '/^find C/s/$/ year=300/' hoard > tied
expect_total tied 'all finds | each(found_in | finds | newest)' 'Total: 50,000 finds'
expect_total tied 'all finds | where has(found_in | finds | oldest)' 'Total: 50,001 finds'

# They share a ranking even if each then compares itself with the winner.
each_find='all finds | remember @f'
newer='found_in | below | finds | newest | where year > @f.year'
expect_total sherds "$each_find | where has($newer)" 'Total: 16,772 finds'
expect_total sherds "$each_find | each($newer)" 'Total: 599 finds'

# Here they can't share a verdict, but none has to look past its first answer, or through the other
# finds for a link to a layer.
expect_total hoard "$each_find | where has(found_in | finds | where not at @f)" 'Total: 50,001 finds'
expect_total pot_last "$each_find | each(found_in | finds | where not at @f | first 1)" \
  'Total: 2 finds'
expect_total pot_last "$each_find | found_in | either(covers, cuts, above, below)" 'No answers'
