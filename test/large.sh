#!/bin/sh
# Runs the built program on designs that are far larger than a real one.
. "$(dirname "$0")/helpers.sh"

# Starts a design with the example's formula and thresholds.
start_design() {
  example_formulas
  echo 'theme light'
  echo 'component page { root  background = #FFF }'
}

# Takes the output's last line, the exit code and the program's arguments. The output is left in the
# file out.
expect_outcome() {
  last_line=$1
  shift
  expect_exit "$@" > out
  expect_same "$(tail -n 1 out)" "$last_line"
}

# Three tints that nest in any order, to any depth. The counts come from a separate program.
{
  start_design
  echo 'component box {
    inside page, box
    text words = #000 needs body
    state a { background = #101828 at 8% }
    state b { background = #D92D20 at 8% }
    state c { background = #006B3F at 8% }
  }'
} > tangled.tokens
expect_outcome 'Checked 1,560,961 pairs: 292,544 readable, 1,268,417 failing, 0 errors.' \
  1 tangled.tokens
echo 'theme lax { threshold body = 1 }' >> tangled.tokens
expect_outcome 'Checked 1,560,961 pairs: 1,560,961 readable, 0 failing, 0 errors.' \
  0 tangled.tokens --theme lax

# 100,000 layers, each with a color of its own, which slowly darken the page.
{
  start_design
  echo 'component layer0 { inside page }'
  awk 'BEGIN {
    for (n = 1; n <= 100000; n++) {
      print "color tint" n " = #000 at 1%"
      print "component layer" n " { inside layer" (n - 1) "  background = tint" n " }"
    }
  }'
  echo 'component terms { inside page, layer100000  text fee = #000 needs body }'
} > deep.tokens
expect_outcome 'Checked 2 pairs: 1 readable, 1 failing, 0 errors.' 1 deep.tokens

# A circle of 1,000 aliases is one mistake.
{
  start_design
  awk 'BEGIN { for (n = 0; n < 1000; n++) print "color c" n " = c" ((n + 1) % 1000) }'
  echo 'component terms { inside page  text fee = c0 needs body }'
} > circle.tokens
expect_outcome 'Checked 0 pairs: 0 readable, 0 failing, 1 error.' 2 circle.tokens

# Takes a file, and the message that it's refused with.
expect_refusal() {
  expect_exit 2 "$1" > out
  [ ! -s out ] || fail "$1: expected no report"
  expect_same "$(cat err)" "readable: $1: $2"
}

# Of a theme's 100,000 colors, only the last isn't used.
{
  awk 'BEGIN {
    print "theme dark {"
    for (n = 1; n <= 100000; n++) print "color own" n " = #000"
    print "}"
    for (n = 1; n < 100000; n++) print "color alias" n " = own" n
  }'
  start_design
  echo 'component terms { inside page  text fee = #000 needs body }'
} > stray.tokens
expect_refusal stray.tokens \
  'line 100001: color `own100000` in theme `dark` overrides no common one, and nothing uses it'

# A sum of a million terms is refused without running out of stack.
awk 'BEGIN {
  printf "formula long(x) = abs(x"
  for (n = 1; n < 1000000; n++) printf " + 1"
  print ")"
}' > long.tokens
expect_refusal long.tokens 'line 1: formula `long` is nested too deeply'

# The rest is about --mend, which has to be quick too.
time_limit=30

# Mends the color `c`. Each design has a text that can't be mended, so every candidate is tried.
expect_mending() {
  echo 'component note { inside page  text hint = #EEE needs body }' >> "$1"
  expect_outcome "$2" 1 "$1" --mend c
}

# 10,000 pairs, whose texts and backgrounds all depend on a color with 3,000 others in its scale.
{
  start_design
  echo 'color c = gray-0 at 50%  color gray-0 = #101828'
  awk 'BEGIN {
    for (n = 1; n <= 3000; n++) printf "color gray-%d = #%06X\n", n, n * 5000
    for (n = 0; n < 10000; n++) {
      print "component row" n " { inside page  background = c at " (n % 9) "%  text t = c needs body }"
    }
  }'
} > wide.tokens
expect_mending wide.tokens 'Changes: 1. Failing texts: 10,001 before, 1 after.'

# With that change pasted, the report agrees.
sed "s/^theme light\$/theme light { $(sed -n 's/^theme light: //p' out) }/" wide.tokens > pasted.tokens
expect_outcome 'Checked 10,001 pairs: 10,000 readable, 1 failing, 0 errors.' 1 pasted.tokens

# 5,000 themes, each of which inherits the change from the one above it.
{
  start_design
  echo 'color c = #999  theme t1 extends light'
  awk 'BEGIN { for (n = 2; n < 5000; n++) print "theme t" n " extends t" (n - 1) }'
  echo 'component terms { inside page  text fee = c needs body }'
} > heirs.tokens
expect_mending heirs.tokens 'Changes: 1. Failing texts: 10,000 before, 5,000 after.'

# Mending just the first of them leaves the last, which is dark, in need of a shield.
sed 's/background = #FFF/background = paper/' heirs.tokens > shielded.tokens
echo 'color paper = #FFF  theme dark extends t4999 { color paper = #111 }' >> shielded.tokens
expect_outcome 'Changes: 2. Failing texts: 2 before, 1 after.' \
  1 shielded.tokens --theme light --mend c
expect_same "$(grep 'as before' out)" 'theme dark: color c = #999999  // as before'
