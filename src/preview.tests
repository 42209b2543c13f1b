import ./candidates

const lender: [u8] = embed "../examples/lender.tokens"

test "a preview agrees with a full assessment, for each candidate in the lender's design" {
  checked = design.parse(lender.utf8_lossy())
  tokens = checked.themes[each("light", "outdoor")]
  name = each("paper", "ink", "gray-900", "danger", "text.muted", "tint.overdue")
  before = assessment.assess(checked, tokens) else panic("it has no error")
  quick = Preview(checked, before, name)
  for paint in candidates.alternatives(tokens.colors, tokens.colors[name]) {
    var pasted = copy tokens
    pasted.colors[name] = paint
    helps = assessment.assess(checked, pasted) is some(after) and after.failing.is_empty()
    expect quick.may_help(paint, before.failing) == helps
  }
}
