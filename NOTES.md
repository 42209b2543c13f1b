# Notes

## Open questions
- **How deep may components nest?** The spec gives no depth. If a card may sit inside a card, every
  depth is checked. To allow just two, declare the inner card as a component of its own.
- **What is behind the outermost component?** Nothing is assumed. A `root` has to have an opaque
  background in every theme and state.
- **Are the states of nested components linked?** Only where an `inside` names a state. Otherwise
  every state of a component may sit inside every state of its parent.
- **Which rounding rule?** The nearest whole value, with halves going up, after each layer.

## Rules that must always hold
1. Text is never called readable if some nesting that we declared makes it fall below its threshold.
2. Text is never failed on a background that our nesting can't put behind it.
3. A blended channel is the whole value nearest to the exact mix, in every theme and at every depth.
4. A missing or circular alias is an error in every theme where it occurs, and in no other.
5. The nesting, state and alias chain shown with a pair really do produce that pair.
6. The command never succeeds while some text went unchecked.
