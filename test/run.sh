#!/bin/sh
# Tests the output and exit codes of the built program.
. "$(dirname "$0")/helpers.sh"

expect_text() {
  grep -qF -- "$2" "$1" || fail "expected '$2' in $1, but got: $(cat "$1")"
}

expect_exit 1 "$example" > out
expect_text out 'nesting: screen > loan-card:overdue > late-notice'

# A darker red and a stronger muted text mend both failures.
sed -e 's/#D92D20/#B42318/' -e 's/ink at 70%/ink at 80%/' "$example" > mended.tokens
expect_exit 0 mended.tokens > out
expect_text out ' 0 failing, 0 errors.'

# Neither a report nor advice is lost quietly on a full disk.
expect_exit 3 mended.tokens > /dev/full
expect_exit 3 "$example" --mend danger > /dev/full

expect_exit 2 missing > out
expect_text err 'no such file or folder'

expect_exit 0 --help > out
expect_text out usage
expect_text out '--theme NAME'
