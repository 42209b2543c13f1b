// Gives each text of one theme its verdict and its lowest value, without writing a report.
part assessment_proof

import ./components { Label }
import ./design { Design }
import ./meaning { can_be_unreadable, has_error, has_failure, has_verdict, is_checkable, outcome }
import ./scene { Scene }
import ./scope { Scope }
import ./subject { Subject, subject_is_label, worst_is_lowest }
import ./tokens { Tokens }

// One text in one state: the position of its variant, and its own among that variant's texts.
pub data TextId { surface: Size, position: Size }

// A theme that has no error. `failing` is in the report's order.
pub data Assessment { tokens: Tokens, lowest: Map<TextId, F64>, failing: Set<TextId> }

pub type Themes = Map<Text, Assessment>

spec fn label_of(checked: Design, text: TextId) -> Label? {
  labels = (try checked.variants.get(text.surface)).labels
  if text.position < labels.size { labels.value_at(text.position) } else { none }
}

// Whether some declared nesting makes a text unreadable, in a theme with these tokens.
pub spec fn can_fail(checked: Design, tokens: Tokens, text: TextId) -> Bool {
  label_of(checked, text) is some(label) and can_be_unreadable(checked, tokens, text.surface, label)
}

spec fn has_lowest(
  checked: Design,
  tokens: Tokens,
  lowest: Map<TextId, F64>,
  text: TextId,
) -> Bool {
  if label_of(checked, text) is some(label) {
    lowest.get(text) is some(value)
      and meaning.is_lowest_contrast(checked, tokens, text.surface, label, value)
  }
}

// Whether the theme has no error, just the texts in `failing` fail there, and `lowest` is true.
pub spec fn is_accurate(checked: Design, theme: Assessment) -> Bool {
  is_checkable(checked, theme.tokens) and every text: TextId {
    theme.failing.has(text) == can_fail(checked, theme.tokens, text)
      and has_lowest(checked, theme.tokens, theme.lowest, text)
  }
}

// Returns none if a theme with these tokens has any error.
pub fn assess(checked: Design, tokens: Tokens) -> Assessment? {
  claim (result is not none) == is_checkable(checked, tokens)
  claim if result is some(theme) {
    identical(theme.tokens, tokens) and is_accurate(checked, theme)
  }

  themed = Scene(checked.variants, tokens) catch _ { return none }
  var lowest = Map<TextId, F64>(), failing = Set<TextId>()
  for surface, look in themed.looks {
    invariant every at in 0..surface {
      every _, label in checked.variants[at].labels { has_verdict(checked, tokens, at, label) }
    }

    invariant every text: TextId {
      failing.has(text) == (text.surface < surface and can_fail(checked, tokens, text))
    }

    invariant every text: TextId {
      if text.surface < surface { has_lowest(checked, tokens, lowest, text) }
    }

    spec labels = checked.variants[surface].labels
    for position, ink in look.inks {
      invariant every at in 0..position {
        has_verdict(checked, tokens, surface, labels.value_at(at))
      }

      invariant every text: TextId {
        failing.has(text)
          == ((text.surface < surface or (text.surface == surface and text.position < position))
            and can_fail(checked, tokens, text))
      }

      invariant every text: TextId {
        if text.surface < surface or (text.surface == surface and text.position < position) {
          has_lowest(checked, tokens, lowest, text)
        }
      }

      judged = Subject { scene: themed, surface, ink }
      proof subject_is_label(judged, checked, tokens, labels.value_at(position))
      worst = judged.judge(checked.formula).worst catch _ { return none }
      proof worst_is_lowest(judged, checked, tokens, labels.value_at(position), worst)
      text = TextId { surface, position }
      lowest[text] = worst.contrast
      if not worst.is_readable { failing.add(text) }
    }
  }

  Assessment { tokens, lowest, failing }
}

// Whether these are the design's themes as they're written, each with its true verdicts.
pub spec fn assesses(themes: Themes, checked: Design) -> Bool {
  every name: Text { themes.has(name) == checked.themes.has(name) }
    and every name, theme in themes {
      identical(checked.themes.get(name), theme.tokens) and is_accurate(checked, theme)
    }
}

// Returns none if any theme has an error.
pub fn assess_themes(checked: Design) -> Themes? {
  claim (result is none) == has_error(checked)
  claim if result is some(themes) { assesses(themes, checked) }

  var themes = Themes()
  for theme, tokens in checked.themes { themes[theme] = try assess(checked, tokens) }

  themes
}

// Counts a text once for each theme of `scope` that it fails in.
pub fn count_failing(themes: Themes, scope: Scope) -> Int {
  claim (result > 0) == any name, theme in themes { scope.has(name) and theme.failing.size > 0 }

  var count = 0
  for name, theme in themes {
    if scope.has(name) { count += theme.failing.size }
  }

  count
}
