#!/bin/sh
# Checks that the built program is quick to mend designs that have few pairs, but whose
# tints nest inside themselves. No run should take more than a few seconds.
. "$(dirname "$0")/helpers.sh"
time_limit=25

# Starts a design with the example's formula and thresholds. Takes the card's plain background.
start_design() {
  example_formulas
  echo "color paper = #FFF
    theme light
    theme dark { color paper = #101828 }
    theme outdoor extends light { threshold body = 7 }
    component screen { root  background = paper }
    component card {
      inside screen, card
      background = $1
      state overdue { background = #D92D20 at 8% }
      state paid { background = #006B3F at 8% }
    }"
}

# Takes the program's arguments, with the right output on standard input.
expect_advice() {
  expect_exit 1 "$@" > out
  diff - out
}

{
  start_design '#101828 at 8%'
  echo 'color muted = #888
    component badge {
      inside card
      background = paper
      text rate = muted needs body
      text hint = #999 needs body
    }'
} > badge.tokens
expect_advice badge.tokens --mend muted << END
theme light: color muted = #767676
  mends badge / rate: lowest 3.54 -> 4.54
theme outdoor: color muted = #595959
  mends badge / rate: lowest 3.54 -> 7.00
still fails in light: badge / hint: lowest 2.84
still fails in outdoor: badge / hint: lowest 2.84
Changes: 2. Failing texts: 4 before, 2 after.
END
expect_advice badge.tokens --mend muted --theme light << END
theme light: color muted = #767676
  mends badge / rate: lowest 3.54 -> 4.54
still fails in light: badge / hint: lowest 2.84
Changes: 1. Failing texts: 2 before, 1 after.
END

{
  start_design glass
  echo 'color glass = #2E90FA at 90%
    component terms { inside card:default  text rate = #FFF needs body }'
} > glass.tokens
expect_advice glass.tokens --mend glass << END
theme light: color glass = #2269B6 at 90%
  mends terms / rate: lowest 2.87 -> 4.57
theme dark: color glass = #2676CD at 90%
  mends terms / rate: lowest 3.23 -> 4.60
theme outdoor: color glass = #17497F at 90%
  mends terms / rate: lowest 2.87 -> 7.02
Changes: 3. Failing texts: 3 before, 0 after.
END

# At 1%, the text would fail here on just 57 of 572,871 backgrounds, all of them very deep.
expect_advice glass.tokens --mend glass --theme dark << END
theme dark: color glass = #2676CD at 90%
  mends terms / rate: lowest 3.23 -> 4.60
Changes: 1. Failing texts: 1 before, 0 after.
END

# Every kind of color is quick to mend, whether the text is light or dark, and whether or not the
# tints show behind it. The note can't be mended, so every candidate has to be considered.
for fill in paper '#0000'; do
  for ink in '#FFF' '#444' '#000 at 40%'; do
    file="$ink on $fill.tokens"
    {
      start_design glass
      echo "color blue = #2E90FA  color glass = blue at 90%  color ink = $ink
        component terms { inside card:default  background = $fill  text rate = ink needs body }
        component note { inside screen  text hint = paper needs body }"
    } > "$file"
    for color in ink paper blue glass; do expect_exit 1 "$file" --mend "$color" > out; done
  done
done
