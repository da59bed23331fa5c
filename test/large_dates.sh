#!/bin/sh
# Runs the built program, $PROGRAM, on stacks of 50,000 layers. Each run takes under a second, and
# would take minutes if every place searched all that lies below it.
set -eu
. "$(dirname "$0")/helpers.sh"

# $1 is an awk expression for the first year of layer i's pot.
make_pots() { make_stack 50000 1 pot "($1) \"..\" ($1 + 10)"; }

# expect_run EXIT_CODE FIRST_LINE LAST_LINE ARGUMENT...
expect_run() {
  exit_code=$1 first_line=$2 last_line=$3
  shift 3
  expect_exit "$exit_code" "$@"
  expect_line head "$first_line"
  expect_line tail "$last_line"
}

all_dated='Total: 50,000 places, 50,000 dated'
deepest='F49999.0 pot (year=49999..50009)'

# The deepest pot dates every layer.
make_pots i > inverted
expect_run 0 '0 fill: 49999 or later, by F49999.0; residual F0.0' "$all_dated" dates inverted
expect_run 0 "$deepest" 'Total: 1 find' ask inverted 'all layers | dated_by'

# Each layer is dated by its own pot.
make_pots -i > orderly
expect_run 0 '0 fill: 0 or later, by F0.0' "$all_dated" dates orderly
expect_run 0 'F0.0 pot (year=0..10), @p is 0' 'Total: 50,000 finds' \
  ask orderly 'all layers | remember @p | dated_by'

# Each layer is dated by its own pot, and by all those below it.
make_pots 7 > tied
expect_run 0 '0 fill: 7 or later, by F0.0' "$all_dated" dates tied
expect_run 0 '0 fill' 'Total: 50,000 places' ask tied 'all layers | where has(dated_by)'
expect_run 0 'No answers' 'No answers' ask tied 'all layers | dated_by | where kind = coin'

# The dates are worked out once for a script, and not once for each question.
yes 'ask at 49999 | dated_by' | head -n 20000 > long
expect_run 0 "$deepest" 'Total: 1 find' run inverted long

# Every layer but the deepest is disturbed, so its pot dates them all, though it's the oldest.
sed '/^layer 49999 /!s/ fill$/ fill disturbed=yes/' orderly > churned
expect_run 0 '0 fill (disturbed=yes): -49999 or later, by F49999.0; disturbed F0.0' "$all_dated" \
  dates churned
expect_run 0 'F49999.0 pot (year=-49999..-49989)' 'Total: 1 find' ask churned 'all layers | dated_by'

# The layers are all one place, and only the last of them has the mark.
sed 's/ covers / equals /; s/^layer 49999 fill$/& disturbed=yes/' orderly > joined
expect_run 0 'No answers' 'No answers' ask joined 'all layers | dated_by'

echo '49999 covers 0' >> orderly
expect_run 1 '0 fill: 0 or later, by F0.0; doubtful' "$all_dated" dates orderly
[ "$(grep -c ': 0 or later, by F0\.0.*; doubtful$' out)" = 50000 ] || fail 'not all doubtful'
