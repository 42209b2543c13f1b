// Writes what `--mend` prints in place of the report.
import io
import ./aliases
import ./assessment { TextId }
import ./components { Variant }
import ./mend { Change, Plan, Themes }
import ./report { rounded_down }
import ./scope { Scope }

pub fn write(plan: Plan, variants: [Variant], add: fn([u8]) fails io.Error) {
  for change in plan.changes {
    add(declaration(change))
    for mended in change.mended {
      values = "{rounded_down(mended.before)} -> {rounded_down(mended.after)}"
      add("  mends {title(variants, mended.text)}: lowest {values}\n")
    }
  }

  for theme, assessed in plan.after {
    if not plan.scope.has(theme) { continue }
    for text in assessed.failing {
      lowest = rounded_down(assessed.lowest[text])
      add("still fails in {theme}: {title(variants, text)}: lowest {lowest}\n")
    }
  }

  add("Changes: {plan.changes.size.with_commas()}. ")
  add("Failing texts: {count_failing(plan.before, plan.scope)} before, ")
  add("{count_failing(plan.after, plan.scope)} after.\n")
}

fn declaration(change: Change) -> Text {
  remark = if change.is_shield { "  // as before" } else { "" }
  "theme {change.theme}: color {change.color} = {aliases.describe([change.paint])}{remark}\n"
}

fn title(variants: [Variant], text: TextId) -> Text {
  variant = variants[text.surface]
  "{variant.name()} / {variant.labels.key_at(text.position)}"
}

fn count_failing(themes: Themes, scope: Scope) -> Text {
  counts = themes.map((theme, assessed) => if scope.has(theme) { assessed.failing.size } else { 0 })
  counts.sum().with_commas()
}
