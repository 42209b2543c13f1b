# Reviews

## 2027-01-07, at f0c1091

One bug, of speed. I found no wrong verdict, exit code or advice, and no panic.

### Bug: `--mend` takes over a minute for one color in a design of 2,447 pairs

Take the formulas and thresholds of examples/lender.tokens (its first 11 lines), and add:

    color paper = #FFF
    color glass = #2E90FA at 90%
    theme light
    theme dark { color paper = #101828 }
    theme outdoor extends light { threshold body = 7 }
    component screen { root  background = paper }
    component card {
      inside screen, card
      background = glass
      state overdue { background = #D92D20 at 8% }
      state paid { background = #006B3F at 8% }
    }
    component terms { inside card:default  text rate = #FFF needs body }

Run `tmp/main FILE --mend glass`.

- **Right:** an answer in a few seconds. README.md says "One color in a design of 10,000 pairs takes
  a few seconds or less", and the ticket for `--mend` asked for that. It warns that tints inside
  themselves are the slowest case, but doesn't except them.
- **Seen:** 74 s and 97 s in two runs, and 30 s with `--theme light` added. The advice that
  comes at last has three changes and leaves nothing failing. The plain report takes 0.2 s. With the
  same color written as `#2E90FAE6`, mending takes 6 s and finds the same three shades.

### For the owner to decide

These are gaps that README.md or NOTES.md names. I tried each, and each could hurt a user.

1. **`--theme` with `--mend` can make another theme's failing text much worse, and says nothing.**
   With the example's formulas and thresholds, add:

       color paper = #FFF  color ink = #999
       theme light
       theme dark extends light { color paper = #333 }
       component screen { root  background = paper  text rate = ink needs body }

   `--theme light --mend ink` prints `color ink = #767676` for light, and "1 before, 0 after". Once
   that's pasted, `rate` in dark falls from 4.43, just short of 4.5, to 2.78. Should dark get a
   shield or a warning?
2. **A formula whose colors are in the wrong order is only caught if they're named `text` or
   `background`.** `formula contrast(bg: color, fg: color) = bg.green - fg.green` is meant to give
   -255 for white text on black. It gives 255, and exits with 0 at a threshold of 125. This only
   matters for a formula in which the order counts.
3. **A shield can't be pasted as it's printed into a theme that's on one line,** as README.md's
   sample themes are. Its `// as before` hides the closing brace. The file is then refused, but at
   the line of the next declaration.

### What I tried

- A separate model, written for this review, on 18,000 random designs with up to five themes,
  states, translucent colors, numbered scales and broken aliases, but no component inside itself. It
  agreed on exit codes, and on each text's verdict, lowest value and counts. Sections were the same
  with `--theme` as without it.
- 27,000 runs of `--mend` on those designs, with one to five colors, half of them with `--theme`. The
  mended themes' lines matched the model's. Pasting every line never gave an error or broke `ok` text
  in any theme, including in the 139 runs that shielded a theme other than the chosen one.
- Formulas: precedence, signs, nested `if`, steps with no value, and huge, tiny and negative values.
- Files: odd hex colors and percentages, keywords as names, control characters, other encodings,
  the example twice over, the example cut short at 241 places, and the report piped back in.
- The command line: empty, repeated, dashed and non-UTF-8 names, a folder, and a full or closed
  standard output.
- The time taken by `--mend` on about 15 designs whose components nest inside themselves.
