#!/bin/sh
# Checks that each command that README.md shows after a `$` prints just what is shown below it.
. "$(dirname "$0")/helpers.sh"

top="$(dirname "$0")/.."
mkdir tmp examples
ln -s "$PROGRAM" tmp/main
cp "$top"/examples/*.tokens examples

# An example runs from its command to the next line that isn't indented.
awk '
  /^    \$ / { n++; in_example = 1; print substr($0, 7) > (n ".command"); next }
  /^[^ ]/ { in_example = 0 }
  in_example { print substr($0, 5) > (n ".shown") }
' "$top/README.md"

for command in *.command; do
  expect_same "$(sh "$command")" "$(cat "${command%.command}.shown")"
done
