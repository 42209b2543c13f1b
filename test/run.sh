#!/bin/sh
# Tests the output and exit codes of the built program, $PROGRAM. It runs in an empty folder.
set -eu

# Runs a command, saves what it prints in the files out and err, and checks its exit code.
expect_exit() {
  expected_code=$1
  shift
  code=0
  "$@" > out 2> err || code=$?
  if [ "$code" != "$expected_code" ]; then
    echo "$*: expected exit code $expected_code, but got $code: $(cat err)"
    exit 1
  fi
}

expect_text() {
  grep -qF -- "$2" "$1" || { echo "expected '$2' in $1, but got: $(cat "$1")"; exit 1; }
}

example="$(dirname "$0")/../examples/lender.tokens"
expect_exit 1 "$PROGRAM" "$example"
expect_text out 'nesting: screen > loan-card:overdue > late-notice'

# A darker red and a stronger muted text mend both failures.
sed -e 's/#D92D20/#B42318/' -e 's/ink at 70%/ink at 80%/' "$example" > mended.tokens
expect_exit 0 "$PROGRAM" mended.tokens
expect_text out ' 0 failing, 0 errors.'

code=0
"$PROGRAM" mended.tokens > /dev/full 2> err || code=$?
[ "$code" = 3 ] || { echo "expected exit code 3 for a full disk, but got $code"; exit 1; }

code=0
"$PROGRAM" "$example" --mend danger > /dev/full 2> err || code=$?
[ "$code" = 3 ] || { echo "expected exit code 3 for lost advice, but got $code"; exit 1; }

expect_exit 2 "$PROGRAM" missing
expect_text err 'no such file or folder'

expect_exit 0 "$PROGRAM" --help
expect_text out usage
expect_text out '--theme NAME'
