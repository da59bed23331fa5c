#!/bin/sh
# Tests the output and exit codes of the built program, $PROGRAM. It runs in an empty folder.
set -eu
. "$(dirname "$0")/helpers.sh"

expect_text() {
  grep -qF -- "$2" "$1" || fail "expected '$2' in $1, but got: $(cat "$1")"
}

printf 'layer 1 wall\nlayer 2 floor\n1 covers 2\n' > records
expect_exit 0 check records
expect_text out '2 layers in 2 places'

echo '2 cuts 1' >> records
expect_exit 1 check records
expect_text out 'contradictory loop among 1, 2'

expect_exit 2 check missing
expect_text err 'no such file or folder'

expect_exit 0 --help
expect_text out usage
