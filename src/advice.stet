// Writes what `--mend` prints in place of the report.
import io
import ./aliases
import ./assessment { Assessment, TextId, count_failing }
import ./components { Variant }
import ./mend { Change, Plan }
import ./report { rounded_down }

pub fn write(plan: Plan, variants: [Variant], add: fn([u8]) fails io.Error) {
  for change in plan.changes {
    add(declaration(change))
    for mended in change.mended {
      values = from_to(mended.before, mended.after)
      add("  mends {title(variants, mended.text)}: lowest {values}\n")
    }
  }

  for theme, assessed in plan.after {
    if not plan.scope.has(theme) { continue }
    for text in assessed.failing {
      lowest = rounded_down(assessed.lowest[text])
      add("still fails in {theme}: {title(variants, text)}: lowest {lowest}\n")
    }
  }

  // This covers the themes outside the scope too, since they may inherit a change.
  for theme, after in plan.after {
    before = plan.before[theme]
    for text in worsened(before, after) {
      values = from_to(before.lowest[text], after.lowest[text])
      add("worse in {theme}: {title(variants, text)}: lowest {values}\n")
    }
  }

  add("Changes: {plan.changes.size.with_commas()}. ")
  add("Failing texts: {count_failing(plan.before, plan.scope).with_commas()} before, ")
  add("{count_failing(plan.after, plan.scope).with_commas()} after.\n")
}

// Returns the texts that end up failing at a lower printed value, in the report's order.
fn worsened(before: Assessment, after: Assessment) -> Set<TextId> {
  after.failing.filter(text => prints_lower(after.lowest[text], before.lowest[text]))
}

fn prints_lower(after: F64, before: F64) -> Bool {
  after < before and rounded_down(after) != rounded_down(before)
}

fn from_to(before: F64, after: F64) -> Text { "{rounded_down(before)} -> {rounded_down(after)}" }

fn declaration(change: Change) -> Text {
  remark = if change.is_shield { "  // as before" } else { "" }
  "theme {change.theme}: color {change.color} = {aliases.describe([change.paint])}{remark}\n"
}

fn title(variants: [Variant], text: TextId) -> Text {
  variant = variants[text.surface]
  "{variant.name()} / {variant.labels.key_at(text.position)}"
}
