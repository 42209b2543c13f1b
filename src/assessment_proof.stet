// Why the themes' assessments give the exit code that the design means.
part of assessment

pub proof fn failing_gives_outcome(themes: Themes, checked: Design, scope: Scope) {
  require assesses(themes, checked)
  claim outcome(checked, scope)
    == if any name, theme in themes { scope.has(name) and theme.failing.size > 0 } { 1 } else { 0 }

  prove every _, theme in themes {
    (theme.failing.size > 0) == has_failure(checked, theme.tokens)
  } by {
    failing_is_failure(checked, theme)
  }
}

proof fn failing_is_failure(checked: Design, theme: Assessment) {
  require is_accurate(checked, theme)
  claim (theme.failing.size > 0) == has_failure(checked, theme.tokens)

  prove every at, variant in checked.variants {
    every n in 0..variant.labels.size {
      theme.failing.has(TextId { surface: at, position: n })
        == can_be_unreadable(checked, theme.tokens, at, variant.labels.value_at(n))
    }
  }
}
