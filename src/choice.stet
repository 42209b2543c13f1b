// Chooses the best definition of one color in one theme.
import ./aliases { Paint }
import ./assessment { Assessment, assess }
import ./candidates
import ./design { Design }
import ./preview { Preview }

// `current` is what the theme has or inherits, now that its parent has had its turn. With
// `must_keep_source`, the file would be refused if the definition stopped naming its source.
pub data Question { theme: Text, color: Text, current: Paint, must_keep_source: Bool }

pub type Action = leave | restore | replace

// `after` is the theme with the definition that was chosen.
pub data Choice { action: Action, after: Assessment }

// `before` is the theme as it stood when this color's turn began.
pub fn choose(checked: Design, before: Assessment, question: Question) -> Choice {
  name = question.color
  former = Paint { ..before.tokens.colors[name], theme: question.theme }

  // The old definition gives the old verdicts, so it's never ruled out, and nothing else that's
  // allowed leaves more failing texts.
  var best = match try_definition(checked, before, name, question.current) {
    some(after) => Choice { action: :leave, after }
    none => Choice { action: :restore, after: before }
  }

  if best.after.failing.is_empty() { return best }
  quick = Preview(checked, before, name)
  for paint in candidates.alternatives(before.tokens.colors, former) {
    if best.after.failing.is_empty() { break }
    if question.must_keep_source and paint.source != former.source { continue }
    if not quick.may_help(paint, best.after.failing) { continue }
    after = try_definition(checked, before, name, paint) else continue
    if after.failing.size < best.after.failing.size { best = Choice { action: :replace, after } }
  }

  best
}

// Returns none if the theme would have an error, or a text that was `ok` would fail.
fn try_definition(checked: Design, before: Assessment, name: Text, paint: Paint) -> Assessment? {
  if before.tokens.colors[name] == paint { return before }
  var tokens = before.tokens
  tokens.colors[name] = paint
  after = try assess(checked, tokens)
  if before.failing.has_all(after.failing) { after } else { none }
}
