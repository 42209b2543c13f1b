// Gives each text of one theme its verdict and its lowest value, without writing a report.
import ./design { Design }
import ./formula { Formula }
import ./scene { Ink, Scene }
import ./tokens { Tokens }
import ./verdict { Pair }

// One text in one state: the position of its variant, and its own among that variant's texts.
pub data TextId { surface: Size, position: Size }

// A theme that has no error. `failing` is in the report's order.
pub data Assessment { tokens: Tokens, lowest: Map<TextId, F64>, failing: Set<TextId> }

// Returns none if a theme with these tokens has any error.
pub fn assess(checked: Design, take tokens: Tokens) -> Assessment? {
  themed = Scene(checked.variants, tokens) catch _ { return none }
  var lowest = Map<TextId, F64>(), failing = Set<TextId>()
  for surface, look in themed.looks {
    for position, ink in look.inks {
      worst = try worst_pair(themed, surface, ink, checked.formula)
      text = TextId { surface, position }
      lowest[text] = worst.contrast
      if not worst.is_readable { failing.add(text) }
    }
  }

  Assessment { tokens, lowest, failing }
}

// Returns none if any theme has an error.
pub fn assess_themes(checked: Design) -> Map<Text, Assessment>? {
  var themes = Map<Text, Assessment>()
  for theme, tokens in checked.themes { themes[theme] = try assess(checked, tokens) }

  themes
}

fn worst_pair(themed: Scene, surface: Size, ink: Ink, formula: Formula) -> Pair? {
  pairs = verdict.judge(
    themed.backgrounds, surface, ink.chain.color, formula, ink.minimum,
  ) catch _ {
    return none
  }

  pairs.min_by(pair => pair.contrast) else panic("a root leads to every variant")
}
