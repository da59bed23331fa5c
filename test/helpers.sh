# What the scripts in this folder share. Each runs the built program, $PROGRAM, in an empty folder.

# The seconds that one run may take.
time_limit=20

fail() {
  echo "$1"
  exit 1
}

# expect_exit EXIT_CODE ARGUMENT...
# Runs the program, and saves what it prints in the files out and err.
expect_exit() {
  expected_code=$1
  shift
  code=0
  timeout "$time_limit" "$PROGRAM" "$@" > out 2> err || code=$?
  last_run=$*
  [ "$code" = "$expected_code" ] \
    || fail "$last_run: expected exit code $expected_code, but got $code: $(head -c 500 err)"
}

# expect_line head|tail LINE
# Checks the first or the last line that the last run printed.
expect_line() {
  line=$("$1" -n 1 out)
  [ "$line" = "$2" ] || fail "$last_run: expected '$2', but got '$line'"
}

# expect_total RECORDS QUESTION LAST_LINE [EXIT_CODE]
expect_total() {
  expect_exit "${4:-0}" ask "$1" "$2"
  expect_line tail "$3"
}

# make_stack LAYERS FINDS_IN_EACH KIND YEAR
# Prints a stack of layers from the top down. YEAR is an awk expression for that of Fi.j, which is
# find j of layer i.
make_stack() {
  awk -v layers="$1" -v finds="$2" -v kind="$3" 'BEGIN {
    for (i = 0; i < layers; i++) {
      print "layer " i " fill"
      for (j = 0; j < finds; j++) print "find F" i "." j " " kind " in " i " year=" ('"$4"')
      if (i > 0) print (i - 1) " covers " i
    }
  }'
}

# Prints 50,000 coins in layer 1.
make_coins() {
  awk 'BEGIN { for (i = 0; i < 50000; i++) print "find C" i " coin in 1" }'
}
