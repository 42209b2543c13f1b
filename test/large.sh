#!/bin/sh
# Runs the built program, $PROGRAM, on designs that are far larger than a real one.
set -eu

# Starts a design with the example's formula and thresholds.
start_design() {
  sed '/^color/,$d' "$(dirname "$0")/../examples/lender.tokens"
  echo 'theme light'
  echo 'component page { root  background = #FFF }'
}

# Takes a file, the exit code, the last line, and any theme to work on.
expect_outcome() {
  code=0
  "$PROGRAM" "$1" ${4:+--theme "$4"} > out || code=$?
  summary=$(tail -n 1 out)
  if [ "$code" != "$2" ] || [ "$summary" != "$3" ]; then
    echo "$1: expected $2 and '$3', but got $code and '$summary'"
    exit 1
  fi
}

# Three tints that nest in any order, to any depth. The counts come from a separate program.
{
  start_design
  echo 'component box {
    inside page, box
    text words = #000 needs body
    state a { background = #101828 at 8% }
    state b { background = #D92D20 at 8% }
    state c { background = #006B3F at 8% }
  }'
} > tangled.tokens
expect_outcome tangled.tokens 1 'Checked 1,560,961 pairs: 292,544 readable, 1,268,417 failing, 0 errors.'
echo 'theme lax { threshold body = 1 }' >> tangled.tokens
expect_outcome tangled.tokens 0 'Checked 1,560,961 pairs: 1,560,961 readable, 0 failing, 0 errors.' lax

# 100,000 layers, each with a color of its own, which slowly darken the page.
{
  start_design
  echo 'component layer0 { inside page }'
  awk 'BEGIN {
    for (n = 1; n <= 100000; n++) {
      print "color tint" n " = #000 at 1%"
      print "component layer" n " { inside layer" (n - 1) "  background = tint" n " }"
    }
  }'
  echo 'component terms { inside page, layer100000  text fee = #000 needs body }'
} > deep.tokens
expect_outcome deep.tokens 1 'Checked 2 pairs: 1 readable, 1 failing, 0 errors.'

# A circle of 1,000 aliases is one mistake.
{
  start_design
  awk 'BEGIN { for (n = 0; n < 1000; n++) print "color c" n " = c" ((n + 1) % 1000) }'
  echo 'component terms { inside page  text fee = c0 needs body }'
} > circle.tokens
expect_outcome circle.tokens 2 'Checked 0 pairs: 0 readable, 0 failing, 1 error.'

expect_refusal() {
  code=0
  "$PROGRAM" "$1" > out 2> err || code=$?
  if [ "$code" != 2 ] || [ -s out ] || [ "$(cat err)" != "readable: $1: $2" ]; then
    echo "$1: expected 2, no report and '$2', but got $code and '$(cat err)'"
    exit 1
  fi
}

# Of a theme's 100,000 colors, only the last isn't used.
{
  awk 'BEGIN {
    print "theme dark {"
    for (n = 1; n <= 100000; n++) print "color own" n " = #000"
    print "}"
    for (n = 1; n < 100000; n++) print "color alias" n " = own" n
  }'
  start_design
  echo 'component terms { inside page  text fee = #000 needs body }'
} > stray.tokens
expect_refusal stray.tokens \
  'line 100001: color `own100000` in theme `dark` overrides no common one, and nothing uses it'

# A sum of a million terms is refused without running out of stack.
awk 'BEGIN {
  printf "formula long(x) = abs(x"
  for (n = 1; n < 1000000; n++) printf " + 1"
  print ")"
}' > long.tokens
expect_refusal long.tokens 'line 1: formula `long` is nested too deeply'

# Mends the color `c`. Each design has a text that can't be mended, so every candidate is tried.
expect_mending() {
  echo 'component note { inside page  text hint = #EEE needs body }' >> "$1"
  code=0
  timeout 30 "$PROGRAM" "$1" --mend c > out || code=$?
  if [ "$code" != 1 ] || [ "$(tail -n 1 out)" != "$2" ]; then
    echo "$1: expected 1 and '$2', but got $code and '$(tail -n 1 out)'"
    exit 1
  fi
}

# 10,000 pairs, whose texts and backgrounds all depend on a color with 3,000 others in its scale.
{
  start_design
  echo 'color c = gray-0 at 50%  color gray-0 = #101828'
  awk 'BEGIN {
    for (n = 1; n <= 3000; n++) printf "color gray-%d = #%06X\n", n, n * 5000
    for (n = 0; n < 10000; n++) {
      print "component row" n " { inside page  background = c at " (n % 9) "%  text t = c needs body }"
    }
  }'
} > wide.tokens
expect_mending wide.tokens 'Changes: 1. Failing texts: 10,001 before, 1 after.'

# With that change pasted, the report agrees.
sed "s/^theme light\$/theme light { $(sed -n 's/^theme light: //p' out) }/" wide.tokens > pasted.tokens
expect_outcome pasted.tokens 1 'Checked 10,001 pairs: 10,000 readable, 1 failing, 0 errors.'

# 5,000 themes, each of which inherits the change from the one above it.
{
  start_design
  echo 'color c = #999  theme t1 extends light'
  awk 'BEGIN { for (n = 2; n < 5000; n++) print "theme t" n " extends t" (n - 1) }'
  echo 'component terms { inside page  text fee = c needs body }'
} > heirs.tokens
expect_mending heirs.tokens 'Changes: 1. Failing texts: 10,000 before, 5,000 after.'

# Mending just the first of them leaves the last, which is dark, in need of a shield.
sed 's/background = #FFF/background = paper/' heirs.tokens > shielded.tokens
echo 'color paper = #FFF  theme dark extends t4999 { color paper = #111 }' >> shielded.tokens
code=0
timeout 30 "$PROGRAM" shielded.tokens --theme light --mend c > out || code=$?
shields=$(grep 'as before' out || true)
if [ "$code" != 1 ] || [ "$shields" != 'theme dark: color c = #999999  // as before' ] ||
  [ "$(tail -n 1 out)" != 'Changes: 2. Failing texts: 2 before, 1 after.' ]; then
  echo "shielded.tokens: expected 1 and one shield, but got $code and '$(head out)'"
  exit 1
fi
