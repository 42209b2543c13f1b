# What the scripts in this folder share. Each runs in an empty folder, with the built program's path
# in $PROGRAM.
set -eu

example="$(dirname "$0")/../examples/lender.tokens"

# How many seconds each run may take, where 0 is no limit. A script may change this.
time_limit=0

# Prints the example's formulas and thresholds.
example_formulas() {
  sed '/^color/,$d' "$example"
}

fail() {
  echo "$1" >&2
  exit 1
}

# Takes an exit code and the program's arguments. Runs the program, with its standard error in the
# file err, and checks that it exits with that code in time.
expect_exit() {
  expected_code=$1
  shift
  code=0
  timeout "$time_limit" "$PROGRAM" "$@" 2> err || code=$?
  [ "$code" != 124 ] || fail "$*: took over $time_limit seconds"
  [ "$code" = "$expected_code" ] ||
    fail "$*: expected exit code $expected_code, but got $code: $(cat err)"
}

# Takes what was found, and then what was expected.
expect_same() {
  [ "$1" = "$2" ] || fail "expected '$2', but got '$1'"
}
