# Reviews

## 2027-01-07, second review, at 1981109

One more bug of speed. I found no wrong verdict, cause, exit code or advice. The code hasn't changed
since the first review, below, so its bug and its questions are still open.

### Bug: `--mend` takes over a minute for a text's color in a design of 6 pairs

Take the formulas and thresholds of examples/lender.tokens (its first 11 lines), and add:

    color paper = #FFF
    color muted = #888
    theme light
    theme dark { color paper = #101828 }
    theme outdoor extends light { threshold body = 7 }
    component screen { root  background = paper }
    component card {
      inside screen, card
      background = #101828 at 8%
      state overdue { background = #D92D20 at 8% }
      state paid { background = #006B3F at 8% }
    }
    component badge {
      inside card
      background = paper
      text rate = muted needs body
      text hint = #999 needs body
    }

Run `tmp/main FILE --mend muted`.

- **Right:** an answer in a few seconds, which README.md promises for one color and 10,000 pairs. Its
  warning that "a fainter tint makes far more backgrounds" doesn't apply. The first review mended a
  tint, but `muted` is only a text's color, and the design has 6 pairs with every candidate. So try a
  fix on both inputs.
- **Seen:** 79 s and 87 s in two runs, and 43 s with `--theme light` added. The plain report takes
  0.6 s. Without `hint`, so that every text can be mended, it takes 21 s. With the card just
  `inside screen`, the very same advice takes 0.003 s.

### For the owner to decide

None of these breaks a written rule, but each could hurt a user.

1. **`//` in a formula can let invisible text pass.** In Python it divides whole numbers, and
   README.md says to "keep to whole numbers and divide last". Here it starts a comment. Take
   README.md's brightness formula and its threshold of 125, and write `// 1000` for `/ 1000`. Then
   `#FEFEFE` on `#FFF` is `ok` at 1000.00, and the exit code is 0. Should a comment that's just a
   number be refused in a formula?
2. **`--mend` can make failing text far worse in the theme that it mends,** even without `--theme`.
   The claims only protect text that was `ok`. With the example's formulas and thresholds, add:

       threshold strict = 7  color paper = #FFF  theme light
       component screen {
         root  background = paper
         text rate = #5A5A5A needs strict  text hint = #EEE needs body
       }

   `--mend paper` advises `#6B6B6B`, which mends `hint` and takes `rate` from 6.89, just short of 7,
   to 1.29. The `still fails` line gives only 1.29, so nothing shows that the advice caused it.
   Should that line give the old value too?
3. **Tints inside themselves are costly even where no text sits on them.** README.md gives their cost
   in pairs. Take a white root, and a clear card that may sit inside itself, with eight states: `#F00`,
   `#0F0`, `#00F`, `#FF0`, `#0FF`, `#F0F`, `#000` and `#FFF`, each at 8%. Put the only text on an opaque
   badge inside it. The plain report, of 1 pair in one theme, takes 85 s and 5.8 GB. Limited to 2 GB,
   it says that it ran out of memory and exits with 102, a code that README.md doesn't list.

### What I tried

- A new model on 20,000 random designs, with what the first review's left out: components inside
  themselves. They also had states with their own `root` or `inside`, colors that only some themes
  have, all three line ends, and three formulas (WCAG 2, APCA, and one that can divide by zero). The
  model gave up on 108 designs or mends that had over 2,500 backgrounds.
- For each of the 786,000 pairs that those reports listed, with any `--show`: its nesting is declared
  and a shortest one, and its layers, alias chains and value are right. So were the texts' lines,
  counts and totals. Another 1,100 designs were rightly refused for an unused override.
- 8,000 runs of `--mend` on those designs, half with `--theme`. The mended themes' lines matched the
  model's, and pasting every line never left a color unused, gave an error or broke `ok` text.
- "Without `--theme`, every output and exit code is as before": those reports and mends were the same
  from a build of f0638b6. The 24 cases in examples.jsonl and ticket.jsonl pass.
- A file reached through links, a loop of links, a slow named pipe, /dev/stdin and odd file names. A
  file replaced during a run, or given its own report. A run ended by a signal never exits with 0.
- Size: 300,000 colors on one line, 300 themes of 3,000 colors, and 255 chained `if`s each took under a
  second. With 150 components of five states that all nest in one another, `--mend` took 6.5 s.

## 2027-01-07, at f0c1091

One bug, of speed. I found no wrong verdict, exit code or advice, and no panic.

### Bug: `--mend` takes over a minute for one color in a design of 2,447 pairs

Take the formulas and thresholds of examples/lender.tokens (its first 11 lines), and add:

    color paper = #FFF
    color glass = #2E90FA at 90%
    theme light
    theme dark { color paper = #101828 }
    theme outdoor extends light { threshold body = 7 }
    component screen { root  background = paper }
    component card {
      inside screen, card
      background = glass
      state overdue { background = #D92D20 at 8% }
      state paid { background = #006B3F at 8% }
    }
    component terms { inside card:default  text rate = #FFF needs body }

Run `tmp/main FILE --mend glass`.

- **Right:** an answer in a few seconds. README.md says "One color in a design of 10,000 pairs takes
  a few seconds or less", and the ticket for `--mend` asked for that. It warns that tints inside
  themselves are the slowest case, but doesn't except them.
- **Seen:** 74 s and 97 s in two runs, and 30 s with `--theme light` added. The advice that
  comes at last has three changes and leaves nothing failing. The plain report takes 0.2 s. With the
  same color written as `#2E90FAE6`, mending takes 6 s and finds the same three shades.

### For the owner to decide

These are gaps that README.md or NOTES.md names. I tried each, and each could hurt a user.

1. **`--theme` with `--mend` can make another theme's failing text much worse, and says nothing.**
   With the example's formulas and thresholds, add:

       color paper = #FFF  color ink = #999
       theme light
       theme dark extends light { color paper = #333 }
       component screen { root  background = paper  text rate = ink needs body }

   `--theme light --mend ink` prints `color ink = #767676` for light, and "1 before, 0 after". Once
   that's pasted, `rate` in dark falls from 4.43, just short of 4.5, to 2.78. Should dark get a
   shield or a warning?
2. **A formula whose colors are in the wrong order is only caught if they're named `text` or
   `background`.** `formula contrast(bg: color, fg: color) = bg.green - fg.green` is meant to give
   -255 for white text on black. It gives 255, and exits with 0 at a threshold of 125. This only
   matters for a formula in which the order counts.
3. **A shield can't be pasted as it's printed into a theme that's on one line,** as README.md's
   sample themes are. Its `// as before` hides the closing brace. The file is then refused, but at
   the line of the next declaration.

### What I tried

- A separate model, written for this review, on 18,000 random designs with up to five themes,
  states, translucent colors, numbered scales and broken aliases, but no component inside itself. It
  agreed on exit codes, and on each text's verdict, lowest value and counts. Sections were the same
  with `--theme` as without it.
- 27,000 runs of `--mend` on those designs, with one to five colors, half of them with `--theme`. The
  mended themes' lines matched the model's. Pasting every line never gave an error or broke `ok` text
  in any theme, including in the 139 runs that shielded a theme other than the chosen one.
- Formulas: precedence, signs, nested `if`, steps with no value, and huge, tiny and negative values.
- Files: odd hex colors and percentages, keywords as names, control characters, other encodings,
  the example twice over, the example cut short at 241 places, and the report piped back in.
- The command line: empty, repeated, dashed and non-UTF-8 names, a folder, and a full or closed
  standard output.
- The time taken by `--mend` on about 15 designs whose components nest inside themselves.
