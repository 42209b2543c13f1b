# Notes

## Open questions
None.

## Rules that must always hold
1. Text is never called readable if some nesting that we declared makes it fall below its threshold.
2. Text is never failed on a background that our nesting can't put behind it.
3. A blended channel is the whole value nearest to the exact mix, in every theme and at every depth.
4. A missing or circular alias is an error in every theme where it occurs, and in no other.
5. The nesting, state and alias chain shown with a pair really do produce that pair.
6. The command never succeeds while some text went unchecked.
7. The command never succeeds while a theme declares a color or threshold that overrides no common
   one and that nothing uses.
8. With every change that `--mend` prints pasted in order, the design has no error, every text that
   was `ok` still is, and just the texts listed as still failing fail. With `--theme`, that list
   covers just that theme, and the rest holds in every theme.
9. A theme's section of the report is the same with `--theme` as without it.
10. If pasting the advice leaves text failing at a lower printed value, in any theme, `--mend` says
    so. It says that of no other text.

## Other rules

### Reading a design
- A line, and so a comment, ends at LF, CR LF or a lone CR. A comment with any other kind of line
  break, such as U+2028, is an error, since editors differ on where that comment ends.
- Two things of one kind can't have the same name in one block.
- Opacity belongs to a color. There is no way to fade a component together with its contents.
- These are errors, since text would go unchecked: a component or a state that no root leads to, a
  design with no theme, and a design with no text.
- A formula may nest 500 levels deep, counting each operator in a row, each call and the levels of
  what it calls. The first that goes over is refused at its own line, even if no pair would reach
  that part, or nothing calls it.
- Any alias is a use of a theme's color, even one of itself, or one that's overridden or unused.

### Which mistake is reported, and where
- A mistake that's independent of the theme, such as bad syntax, goes to standard error, and the
  first one stops the run. An undeclared name after `inside` or `extends` is reported at the line
  where that name is written.
- A refused comment such as `// 2` is reported in place of any mistake that it causes by hiding part
  of the formula. A mistake that's found before reading past it comes first.
- A misspelled override is only reported if there's no other mistake that stops the run. It's the
  first in the file, at the line where its declaration starts.
- A theme's errors are part of the report, on standard output. Each is reported once for that theme,
  where it was made, even if several colors depend on it or nothing uses the color. A see-through
  root is only reported once its theme has no broken alias or missing threshold. A theme with any of
  those three has none of its text judged, but the other themes do.

### The report
- Nestings that give a component's state the same background count as one pair, which is shown with
  one of the shortest. Its layers are listed from the innermost opaque one in.
- Contrast is compared with no rounding or tolerance, and is printed rounded down to two places.
- If any step of the formula has no finite value for some pair, that text is an error, with no verdict.
- Totals have commas from 1,000 up, in the report and after `--mend`.

### `--mend` and `--theme`
- An empty or repeated name after `--mend` is refused before the file is read. Of several names that
  no theme has, or that the theme after `--theme` lacks, the first is reported. Spaces aren't trimmed.
- Whatever follows `--theme` is the name, even if it's empty or starts with a dash.
- A color's final digits are all those at the end of its name, read as a whole number of any length.
  So `red-050` and `red-50` are candidates for each other, and `red-` isn't one for either.
- A text that's mended just by what its theme inherits is under no change, but the totals count it,
  unless `--theme` names another theme.
- With `--theme`, an `// as before` line for another theme counts as a change. A theme only gets one
  if the changes that it inherits harm it together. It then takes them a color at a time, and is
  shielded from each that does harm. Shields never affect which changes the chosen theme gets.
