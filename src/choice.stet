// Chooses the best definition of one color in one theme.
import ./aliases { Paint }
import ./assessment { Assessment, TextId, assess, can_fail, is_accurate }
import ./candidates
import ./design { Design }
import ./preview { Preview }
import ./tokens { Tokens, differs_only_in }

// With `must_keep_source`, the file would be refused if the definition stopped naming its source.
pub data Question { theme: Text, color: Text, must_keep_source: Bool }

pub type Action =
  | leave    // The theme declares nothing new, so it takes any change that its parent has.
  | shield   // It declares its old definition, since its parent's change would harm it.
  | replace  // It declares a definition that leaves fewer texts failing.

// `after` is the theme with the definition that was chosen.
pub data Choice { action: Action, after: Assessment }

// Whether a theme still has no error, and has no failing text that was `ok` before.
pub spec fn is_unharmed(checked: Design, before: Assessment, after: Assessment) -> Bool {
  is_accurate(checked, after) and every text: TextId {
    if can_fail(checked, after.tokens, text) { can_fail(checked, before.tokens, text) }
  }
}

// Gives a theme its parent's new definition of a color, if there is one and it does no harm.
pub fn take_or_shield(checked: Design, before: Assessment, name: Text, offered: Paint?) -> Choice {
  proved require is_accurate(checked, before)
  claim is_unharmed(checked, before, result.after)
  claim differs_only_in(result.after.tokens, before.tokens, [name])
  claim result.action is not :replace

  paint = offered else return Choice { action: :leave, after: before }
  match try_tokens(checked, before, before.tokens.with_color(name, paint)) {
    some(after) => Choice { action: :leave, after }

    // The old definition gives the old verdicts, so it's never ruled out.
    none => Choice { action: :shield, after: before }
  }
}

// Returns the best candidate, if it leaves fewer texts failing than `take_or_shield` would, and
// otherwise what that returns. `before` is the theme as it stood when this color's turn began.
pub fn choose(checked: Design, before: Assessment, question: Question, offered: Paint?) -> Choice {
  proved require is_accurate(checked, before)
  claim is_unharmed(checked, before, result.after)
  claim differs_only_in(result.after.tokens, before.tokens, [question.color])

  name = question.color
  fallback = take_or_shield(checked, before, name, offered)
  if fallback.after.failing.is_empty() { return fallback }

  former = Paint { ..before.tokens.colors[name], theme: question.theme }
  paints = candidates.alternatives(before.tokens.colors, former)
    .filter(paint => not question.must_keep_source or paint.source == former.source)
  var quick = Preview(checked, before, name)
  paint = quick.best(paints, fallback.after.failing) else return fallback
  after = try_tokens(checked, before, before.tokens.with_color(name, paint))
    else panic("the preview found no harm in it")
  Choice { action: :replace, after }
}

// Returns none if the theme would have an error, or a text that was `ok` would fail.
pub fn try_tokens(checked: Design, before: Assessment, pasted: Tokens) -> Assessment? {
  proved require is_accurate(checked, before)
  claim if result is some(after) {
    is_unharmed(checked, before, after) and identical(after.tokens, pasted)
  }

  after = try assess(checked, pasted)
  if before.failing.has_all(after.failing) { after } else { none }
}
