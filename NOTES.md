# Notes

## Open questions
- **How deep may components nest?** The spec gives no depth. If a card may sit inside a card, every
  depth is checked. To allow just two, declare the inner card as a component of its own.
  With no limit, tints build up until text fails at a depth that no screen has, and each component
  inside pays for every background. The example, with cards in cards, a third tint and 20 more
  components, has 72 million pairs, and takes a minute and 1.7 GB. A declared limit would avoid both.
- **Should a theme's own token that nothing uses be an error?** It's allowed, so a misspelled
  override goes unnoticed. With `threshold bdy = 7` in the outdoor theme, its text is judged at the
  common 4.5, and the command can succeed. Refusing those would also refuse a theme's spare tokens.
- **Can a component be in two states at once?** Each is checked alone. If `overdue` changes the
  background and `disabled` the text, that pair is only checked if a third state declares both.
- **What is behind the outermost component?** Nothing is assumed. A `root` has to have an opaque
  background in every theme and state.
- **Are the states of nested components linked?** Only where an `inside` names a state. Otherwise
  every state of a component may sit inside every state of its parent.
- **Which rounding rule?** The nearest whole value, with halves going up, after each layer.
- **Can a threshold be negative?** It's refused, as bad syntax. A signed formula has to use `abs`
  or turn its sign, so that more is better.
- **Should a formula be worked out exactly?** It's done in floating point, so a value that's exactly
  at a threshold, or at the edge of an `if`, can land on either side: `0.3 - 0.1` doesn't reach 0.2.
  Exact fractions would settle that, but be slower, and not cover a power such as WCAG's `^ 2.4`.

## Rules that must always hold
1. Text is never called readable if some nesting that we declared makes it fall below its threshold.
2. Text is never failed on a background that our nesting can't put behind it.
3. A blended channel is the whole value nearest to the exact mix, in every theme and at every depth.
4. A missing or circular alias is an error in every theme where it occurs, and in no other.
5. The nesting, state and alias chain shown with a pair really do produce that pair.
6. The command never succeeds while some text went unchecked.

## Other rules
- A broken alias is an error even in a color that nothing uses. So is a missing threshold that some
  text needs. A theme with such an error has none of its text judged, but the other themes do.
- A see-through root is only reported once its theme has no broken alias or missing threshold.
- A mistake that several colors depend on is reported once for each theme, where it was made.
- Errors in a theme are part of the report, on standard output. A mistake that's independent of the
  theme, such as bad syntax, goes to standard error, and the first one stops the run.
- These are errors, since text would go unchecked: a component or a state that no root leads to, a
  design with no theme, and a design with no text.
- A line, and so a comment, ends at LF, CR LF or a lone CR. A comment with any other kind of line
  break, such as U+2028, is an error, since editors differ on where that comment ends.
- Two things of one kind can't have the same name in one block.
- Nestings that give a component's state the same background count as one pair, which is shown with
  one of the shortest. Its layers are listed from the innermost opaque one in.
- Opacity belongs to a color. There is no way to fade a component together with its contents.
- Contrast is compared with no rounding or tolerance, and is printed rounded down to two places.
- It's an error to name the first parameter of `contrast` `background`, or the second `text`.
- If any step of the formula has no finite value for some pair, that text is an error, with no verdict.
- A formula may nest 500 levels deep, counting each operator in a row and each call.
