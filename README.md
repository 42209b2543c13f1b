# readable

This command is for designers who need their text to stay readable in every theme. You describe your
colors, themes and components in a design file, along with your own contrast formula and thresholds.
It works out every background that each piece of text can end up on, blending translucent layers,
and tells you which pairs of text and background fail, and why. It can also suggest colors that
would mend them.

## A first run

Run `stet build` in this folder, which writes the program to tmp/main. This small design has two
themes, and a card that gets a red tint when a payment is overdue:

    $ cat examples/notice.tokens
    formula contrast(text: color, background: color) = abs(text.green - background.green)
    threshold body = 125

    color paper = #FFFFFF
    color ink = #707070

    theme light
    theme dark { color paper = #101010  color ink = #E0E0E0 }

    component screen { root  background = paper }

    component card {
      inside screen
      text fee = ink needs body
      state overdue { background = #D92D20 at 20% }
    }

To check a design, give the program its file:

    $ tmp/main examples/notice.tokens
    theme light
      ok     card / fee (line 14): lowest 143.00, needs 125 (body), readable on 1 of 1 background
      FAIL   card:overdue / fee (line 14): lowest 101.00, needs 125 (body), readable on 0 of 1 background
             text: ink -> #707070
             #707070 on #F7D5D2 fails at 101.00
               nesting: screen > card:overdue
               #FFFFFF at screen: paper -> #FFFFFF
               #F7D5D2 at card:overdue: #D92D20 at 20%

    theme dark
      ok     card / fee (line 14): lowest 208.00, needs 125 (body), readable on 1 of 1 background
      ok     card:overdue / fee (line 14): lowest 202.00, needs 125 (body), readable on 1 of 1 background

    Checked 4 pairs: 3 readable, 1 failing, 0 errors.

Each piece of text gets a line for each theme and state. Here the fee is readable except in the
light theme, where the overdue card's tint darkens the paper behind it. A failing pair comes with
the nesting and the layers that produced it, and the aliases that led to each color. A name that a
theme supplied is marked, as in `ink (dark)`.

There is a fuller design in examples/lender.tokens, which has the contrast formula of WCAG 2.

## Writing a design file

This design shows each kind of declaration.

```
formula brightness(c: color) = 299 * c.red + 587 * c.green + 114 * c.blue
formula contrast(text: color, background: color) =
  abs(brightness(text) - brightness(background)) / 1000
threshold body = 125

color ink = #101828                // #RGB, #RGBA, #RRGGBB or #RRGGBBAA
color paper = #FFF
color tint = ink at 8%             // an alias, with a share of its target's opacity

theme light
theme dark { color ink = #FFF  color paper = #101828 }
theme outdoor extends light { threshold body = 160 }

component screen { root  background = paper }

component card {
  inside screen                    // what it may sit directly inside
  background = tint                // leave this out for a clear component
  text amount = ink needs body
  state overdue {
    background = #D92D20 at 10%
    text amount = ink at 90% needs body
  }
}

component notice {
  inside screen, card:overdue      // `card` would be any state, and `card:default` just the plain one
  text fee = ink needs body
}
```

- **Names** are made of ASCII letters, digits, `_`, `-` and `.`. In a formula, leave out the last two.
- **Themes** override colors and thresholds, or add their own. An alias follows its target's
  override. A theme may extend one that's above it.
- **A misspelled override is refused.** Each color or threshold in a theme has to have the name of a
  common one of its kind, which is one outside every theme, or else be used somewhere in the file:
  a color by any alias, background or text, and a threshold by any text. So keep spare ones outside
  the themes.
- **A threshold** can't be negative. If your formula has a sign, use `abs` or turn the sign, so that
  more is better.
- **A root** has nothing behind it, so its background has to be opaque in every theme and state.
- **A state** keeps the background and texts that it doesn't change. If it has a `root` or an
  `inside` of its own, that replaces the component's.
- **A component is in one state at a time.** If it can be both `overdue` and `disabled`, declare that
  combination as a state of its own, or it isn't checked.
- **The states of nested components** are linked only where an `inside` names one. Otherwise every
  state of a component may sit inside every state of its parent.
- **A component may sit inside itself,** directly or through others, and then every depth is
  checked. That can be millions of pairs for each text, state and theme. For one text, three 8% tints
  that nest freely make 1.5 million, which take two seconds, and eight of very different hues make
  100 million, which take 3 minutes and 6 GB. To allow a card just two deep, declare the inner one
  as a component of its own.
- **Tints inside themselves cost time and memory even with no text on them,** and even for the plain
  report. Eight of them ran out of 2 GB on a design of one pair.
- **Formulas** have `+ - * / ^`, `abs`, `min`, `max` and `if a <= b then c else d` (or `<`, `>`,
  `>=`), and may call those above them. A parameter is a number, or a `color` whose `.red`, `.green`
  and `.blue` run from 0 to 255. The text is readable if the result of `contrast` is at least its
  threshold. Formulas are worked out in floating point, so each step is rounded to about 16 digits.
  That can tip a pair that's exactly at its threshold, so keep to whole numbers and divide last
  where you can.
- **`contrast` gets its colors by position:** the text first and the background second, both after
  blending. So `contrast(bg: color, fg: color)` has the text in `bg`. The wrong order is only refused
  if the first parameter is named `background`, or the second `text`.
- **Comments** run from `//` to the end of the line. Since `// 1000` is an easy slip for `/ 1000`, a
  comment is bad syntax if it starts with a digit, after any spaces or tabs, and the last thing
  before it on its line is part of a formula's declaration. Put such a comment on a line of its own.
  That only catches a digit: `// scale`, `// (1000)` and `// .5` are still comments.
- **Blending** makes each channel `(top × alpha + behind × (255 − alpha)) / 255`, layer by layer
  from the root in. That, and the alpha after each `at`, go to the nearest whole value, a half up.

## Exit codes

| Code | What it means |
|-|-|
| 0 | All text is readable. |
| 1 | Some pair fails. |
| 2 | There's an error in the design or the command line. |
| 3 | The output couldn't be written. |
| 102 | The program ran out of memory. |
| 141 | The output's reader stopped early, as `head` does. |

## Listing more pairs

For each text, the report lists the five failing pairs with the shortest nestings, and the worst.
`--show failing` lists every failing pair, and `--show all` lists the readable ones too.

## Mending failing text

`--mend` takes the colors that may change, joined by commas. In place of the report, it prints
declarations to paste into themes, each replacing any that the theme has for that color. It writes
no file.

    $ tmp/main examples/lender.tokens --mend danger,text.muted
    theme light: color danger = red-800
      mends late-notice / late-fee: lowest 4.14 -> 8.23
    theme outdoor: color text.muted = ink at 75%
      mends terms / interest-rate: lowest 6.11 -> 7.16
    Changes: 2. Failing texts: 2 before, 0 after.

Paste them all. The design then has no error, every text that was `ok` still is, and just those
listed as `still fails` fail. A line that ends in `// as before` shields a theme from its parent's
change. If you paste such a line into a theme that's on one line, the comment hides the theme's
closing brace, so move that brace to the next line.

**Text that already fails can get worse,** so look for lines like this one before you paste:

    worse in dark: screen / rate: lowest 4.43 -> 2.78

They come after the `still fails` lines. A text gets one if, with every change pasted, it fails at a
lower printed value than in the file as written. They cover every theme, even with `--theme`.

**It tries only these candidates, one color at a time,** so a text that still fails may yet be mended
by another value, or by two colors changing together. It takes the colors as you give them, and for
each, the themes in the file's order. For a color that was `SOURCE at P%`, it tries in turn:
1. No change, so the theme gets whatever it now has or inherits.
2. The old definition.
3. If P is below 100, SOURCE at each percentage from 1 to 100, the nearest first, the higher on a tie.
4. If SOURCE is a name like `red-600`, the theme's colors that differ from it just in their final
   digits, at P%, the nearest number first.
5. SOURCE with 1% of black over it, then 1% of white, and so on up to 100%, at P%.

It rules out any that would get the file refused, give the theme an error, or make a text fail that
was `ok` there. Of the rest, it takes the first that leaves the theme the fewest failing texts.

The exit code is that of the file as written, so it's 1 even if everything could be mended. A design
with an error gets its usual output, and otherwise `--show` has no effect. A name that's empty,
repeated or in no theme gets 2.

Mending one color in a design of 10,000 pairs usually takes a few seconds or less. Each theme that
needs mending is checked in full once more, and again for each candidate that looks best until it's
checked. So two kinds of design can take far longer, however few pairs they have:
- **A design whose plain report is slow** takes several times as long to mend, or dozens of times as
  long if each candidate fails on just a few of the backgrounds, as with a very low threshold. Tints
  that nest inside themselves or one another make a report slow, even where no text sits on them.
- **If the color is one of several such tints, and a fainter one mends some text, or nearly does,**
  that candidate takes at least as long as the report would with it pasted. With three tints that
  nest freely, going from 90% to 1% turned 549 pairs into 572,871.

## Working on one theme

`--theme NAME` gives just that theme's section of the report, and totals that count just that theme.
If it's given twice, the last counts.

    $ tmp/main examples/lender.tokens --theme dark | tail -n 1
    Checked 8 pairs: 8 readable, 0 failing, 0 errors.

**With `--theme`, 0 means that all text is readable in that theme,** and that no theme has an error.
Text may still fail in the others, so check the whole design without it. It exits with 1 if some pair
fails in that theme. A design with an error in any theme gets its usual output and 2, whatever NAME
is. Otherwise a NAME that isn't exactly a theme's gets 2. Every theme is still checked for errors, so
a slow theme slows the others' runs too.

With `--mend`, only that theme is mended, starting from what it has or inherits in the file as
written. The `still fails` lines and the counts of failing texts cover just that theme, and a color
that it doesn't have gets 2.

    $ tmp/main examples/lender.tokens --theme outdoor --mend danger,text.muted
    theme outdoor: color text.muted = ink at 75%
      mends terms / interest-rate: lowest 6.11 -> 7.16
    Changes: 1. Failing texts: 1 before, 0 after.

The themes that extend it inherit its changes. If that would give one an error, or make a text fail
that was `ok` there, that theme gets an `// as before` line. Paste those too. If it only lowers text
that already fails there, that text gets a `worse` line.

## What's proved, and what's tested

The proofs start from the design as it was read from the file, and take the formula's value as given.
They end at what the program finds, so how that's printed is only tested. They cover the runs that
finish, so they don't rule out a crash, running out of memory or being stopped by a closed pipe.
src/meaning.stet says what a design means, with no mention of how it's checked.

These rules are proved for every design:
- **Themes with errors.** A theme is refused, with at least one error, just when it has a missing or
  circular alias, lacks a threshold that some text needs, or leaves a root see-through.
- **Exit codes.** A design gets 2 if a theme is refused, or some text can't be judged. Otherwise it
  gets 1 if some text fails in some theme, state and declared nesting, however deep, and 0 if none
  does. If the output can't be written, the code is 3 instead. A file that can't be read or parsed
  gets 2.
- **One theme.** With `--theme`, an error in any theme still gets 2, but only that theme's text
  decides between 0 and 1. An unknown theme gets 2.
- **Misspelled overrides.** A design gets 2 if a theme has a color or threshold that overrides no
  common one and that nothing uses. That check refuses no other design. Which one it names, and at
  what line, is only tested.
- **Colors and thresholds.** Each background and text has the color that its aliases lead to in the
  theme, and each text is judged by the value that its own threshold has there. Following an alias
  always ends, and gives the chain that the theme's definitions lead along.
- **Inheritance.** A theme's own colors and thresholds win over those that it inherits, and it keeps
  the rest. A state keeps the background, texts and place that it doesn't change. That each theme and
  state is given the right one to inherit from is only tested.
- **Verdicts.** A text is `ok` just when no declared nesting makes it fail, and its lowest value is
  the lowest on any of them. Each listed pair can occur, and has the right value and verdict. A text
  that fails has at least one failing pair listed.
- **Causes.** The nesting that's found for a background is a declared one, and produces it. Its
  layers start at an opaque one, have the right alias chains, and blend step by step into that
  background. That a pair is shown with its own background's cause is only tested.
- **Rounding.** Blending and `at` follow the rounding rule, and a blended channel lies between the two
  it mixes.
- **Mending.** `--mend` never mends a design that has an error. It works on its own copy of the
  themes, and these rules are proved of that copy:
  - No theme gets an error, and no text fails that was `ok`. Each candidate that's chosen is checked
    for this on every run, and the program would crash rather than advise one that isn't safe.
  - The texts that it finds still failing are just those that fail.
  - Each text's lowest value, before and after, is the lowest on any declared nesting. Which texts
    get a `worse` line from those values is only tested.
  - No threshold changes, nor the definition of any color but those that it was given.
  - With `--theme`, any change for another theme is marked `// as before`.

**That it's safe to paste what `--mend` prints is only tested.** Nothing proves that your file then
matches that copy, or that it won't be refused for an unused color. In particular, it's only tested
that the themes which inherit a change get the `// as before` lines that they need, with their old
definitions.

The program checks on every run that a root leads to every component and state, so that no text
passes for want of a background. That check is tested.

These parts are only tested:
- Reading the command line, reading the file's text as declarations, and which comments are refused.
- Working out the formula, which is done in 64-bit floating point, and refusing one that's too deep.
- That every error is reported, once and at the right line, and that a nesting is a shortest one.
- The counts and totals, and which pairs `--show` lists.
- That `--theme` prints just its own theme's section, unchanged, or just its own failing texts.
- That `--mend` is given just the colors that you name, and so exits with 2 for an unknown one.
- That with `--theme`, another theme gets an `// as before` line only if it would be harmed.
- Which candidates `--mend` tries, that it chooses the best, and the texts and values that it lists.
- Writing out what was found: the report's wording, names, colors, alias chains and rounded values.

Tests compare every line of a report, for each `--show` and `--theme`, with a separate, plain
model's. Their generated designs have several roots and thresholds, broken themes, formulas with a
gap, and states that change their texts and places. Generated formulas are compared with plain
arithmetic, and tried on both sides of the limit on depth. Undeclared names are tried in generated
layouts, and comments after every word of a design. The output of `--mend` is compared with that of
a model which pastes each candidate into the file and reads the report, for generated colors and
overrides in one set of components and themes, with and without `--theme`. Its quick way of choosing
is compared with checking every candidate in full, on generated tints that nest inside themselves.
The scripts in test/ run the built program on very large designs, and time `--mend` on such tints.
They also run the commands that this page shows, and compare what they print.
